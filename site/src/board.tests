import test_tabs { BrowserTab, css, open_blank_tab }
import ./reading { board, drag_through, loop_corners, open_still }

with test_tabs

fn phone_with_the_loop() -> BrowserTab {
  tab = open_blank_tab()
  tab.add_touch_screen()
  tab.set_reduced_motion(true)
  tab.visit("/")
  drag_through(tab, loop_corners())
  tab
}

test "a sideways phone shows the whole sheet, and a swipe beside it only scrolls" {
  tab = phone_with_the_loop()
  (step, outcome) = each(("Draw", "It takes 40 steps"), ("Solve", "0 steps from the dot."))
  tab.click(step)
  tab.resize(844, 390)
  sheet = tab.bounding_box(board())
  expect 293.0 <= sheet.height <= 390.0

  // This is 70 pixels from the sheet's edge, and so within the 80 that are left.
  page = tab.bounding_box(css(".studio"))
  beside = sheet.x + sheet.width + 70.0 - page.x
  tab.finger_down(css(".studio"), beside, 350.0 - page.y)
  tab.finger_move(css(".studio"), beside, 270.0 - page.y)
  tab.finger_up()
  expect tab.bounding_box(board()).y < sheet.y - 40.0
  expect tab.has_text(css(".panel .note"), outcome)
}

test "wherever there's a sheet, it fits any touch screen that's wider than it's high" {
  set_time_limit(120s)
  tab = phone_with_the_loop()
  place = each("Draw", "Echo", "Solve", "a friend's page")
  if place == "a friend's page" {
    tab.visit("/#maze...2.2.eeessww.1.1.classic")
  } else {
    tab.click(place)
  }

  // The panel goes beside the sheet from 897 pixels on, and a phone is under 460 high.
  for width in [568, 667, 844, 896, 897, 956, 1280] {
    for height in [320, 390, 450, 560, 800].filter(it => it < width) {
      tab.resize(width, height)
      sheet = tab.bounding_box(board())
      expect sheet.height <= F64(height)
      expect height > 460 or sheet.height >= 0.75 * F64(height)
      expect sheet.x >= 0.0 and sheet.x + sheet.width <= F64(width - 80)
      expect not tab.overflows_horizontally(css("html, .panel"))
    }
  }
}

test "an upright phone and a desktop window give the sheet all the width that they have" {
  phone = phone_with_the_loop()
  for (width, height) in [(320, 568), (390, 844), (768, 1024)] {
    phone.resize(width, height)
    expect phone.bounding_box(board()).width == F64(width - 32)
  }

  desktop = open_still("/", browser: "desktop")
  for (width, height, sheet) in [(800, 600, 768), (1024, 768, 596), (1280, 800, 852)] {
    desktop.resize(width, height)
    expect desktop.bounding_box(board()).width == F64(sheet)
  }
}
