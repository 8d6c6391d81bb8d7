import test_tabs { BrowserTab, css, open_blank_tab }
import ./reading { board, drag_through, loop_corners }

with test_tabs

fn phone_with_the_loop() -> BrowserTab {
  tab = open_blank_tab()
  tab.add_touch_screen()
  tab.set_reduced_motion(true)
  tab.visit("/")
  drag_through(tab, loop_corners())
  tab
}

test "a sideways phone shows the whole sheet, and a swipe beside it only scrolls" {
  tab = phone_with_the_loop()
  tab.resize(844, 390)
  sheet = tab.bounding_box(board())
  expect 293.0 <= sheet.height <= 390.0

  // This is 70 pixels from the sheet's edge, and so within the 80 that are left.
  page = tab.bounding_box(css(".studio"))
  beside = sheet.x + sheet.width + 70.0 - page.x
  tab.finger_down(css(".studio"), beside, 350.0 - page.y)
  tab.finger_move(css(".studio"), beside, 270.0 - page.y)
  tab.finger_up()
  expect tab.bounding_box(board()).y < sheet.y - 40.0
  expect tab.has_text(css(".verdict"), "It takes 40 steps")
}
