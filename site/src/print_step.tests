import test_tabs { css, open_tab }
import ./reading {
  drag_through, loop_cells, loop_corners, open_for_a_friend, pieces, solve, thread, ways_from,
}

with test_tabs

test "the printout is the bare puzzle, and then the same maze with the drawing colored in" {
  tab = open_tab("/")
  drag_through(tab, loop_corners())
  expect tab.is_visible(css(".board")) and not tab.is_visible(css(".printout"))
  tab.set_printing(true)
  expect not tab.is_visible(css(".board"))
  expect tab.texts(css("h1, h2")) == ["A maze for you", "The answer"]
  expect solve(tab, ".printout .puzzle", 24 * 18) == loop_cells()
  expect tab.count(css(".printout .puzzle :is(.thread, polyline)")) == 0
  expect pieces(tab, ".printout .answer .floor") == pieces(tab, ".printout .puzzle .floor")
  expect ways_from(thread(tab, ".printout .answer .route"), (100, 380)) == [loop_cells()]
  expect tab.has_text(css(".printout .answer"), "it takes 40 steps.")
}

test "the title and message reach the preview and the paper, and outlast a reload" {
  tab = open_tab("/")
  tab.click("Print")
  tab.type("Title", "Zoë is <7>")
  tab.type("Message", "From Gran")
  expect tab.texts(css(".preview .message")) == ["From Gran", "to “Zoë is <7>”"]
  tab.reload()
  tab.set_printing(true)
  expect tab.texts(css(".puzzle :is(h2, .message)")) == ["Zoë is <7>", "From Gran"]
}

test "the longest title and message still fit on US Letter paper" {
  tab = open_tab("/")
  tab.click("Print")
  tab.paste("Title", "W".repeat(40))
  tab.paste("Message", "W".repeat(120))
  tab.set_printing(true)
  for sheet in tab.bounding_boxes(css(".printout .sheet")) {
    expect sheet.height / 96.0 * 2.54 < 27.9 - 2.0 * 1.5
  }
}

test "a card insert is about 12 cm wide, and Print says that it may be smaller" {
  tab = open_tab("/")
  tab.resize(720, 1000)
  tab.click("Print")
  tab.click("Card insert")
  expect tab.texts(css("fieldset small"))
    == ["About 12 cm wide, to cut out", "On narrow paper, it may be smaller than that."]
  tab.set_printing(true)
  centimeters = tab.bounding_box(css(".printout .puzzle .cutout")).width / 96.0 * 2.54
  expect centimeters.is_near(12.0, 0.3)
}

test "only Fiendish as a card insert has a note about narrow corridors, which offers Full page" {
  tab = open_tab("/")
  tab.click("Tricky")
  for button in ["Print", "Card insert"] { tab.click(button) }

  expect not tab.has_text(css(".panel"), "corridors under 2 mm wide")
  for button in ["Draw", "Fiendish", "Print"] { tab.click(button) }

  expect tab.has_text(css(".panel"), "corridors under 2 mm wide")
  expect tab.is_enabled("Print both sheets") and tab.count(css(".printout .size-card")) == 2
  tab.click("Use Full page")
  expect tab.attribute("Full page", "aria-pressed") == "true" and tab.is_focused("Full page")
  expect not tab.has_text(css(".panel"), "corridors under 2 mm wide")
}

test "the puzzle only explains bridges if it has some" {
  tab = open_tab("/")
  tab.type("An initial", "L")
  has_decoys = each(true, false)
  if not has_decoys { tab.click("Decoy bridges") }
  tab.click("Print")
  expect tab.has_text(css(".preview .puzzle"), "At a bridge") == has_decoys
}

test "with no maze, the printout says so" {
  tab = open_tab("/")
  tab.click("Clear")
  expect tab.is_disabled("Print")
  tab.set_printing(true)
  expect tab.has_text(css(".printout"), "There's no maze to print yet.")
}

test "either sheet can be printed alone, and after that the browser prints both" {
  tab = open_tab("/")
  tab.click("Print")
  expect tab.has_text(css(".panel"), "A two-sided printer needs these")
  (button, title, routes) = each(
    ("Print the puzzle alone", "A maze for you", 0),
    ("Print the answer alone", "The answer", 1),
  )
  tab.click(button)
  tab.set_printing(true)
  expect tab.texts(css("h1, h2")) == [title] and tab.count(css(".printout .route.low")) == routes
  tab.set_printing(false)
  tab.set_printing(true)
  expect tab.texts(css("h1, h2")) == ["A maze for you", "The answer"]
}

test "a blank title is left off both sheets, and a friend gets the usual one" {
  maker = open_tab("/")
  maker.click("Print")
  maker.type("Title", "   ")
  maker.type("Message", "From Gran")
  maker.click("Copy a link to the puzzle")
  maker.set_printing(true)
  expect maker.texts(css(".printout .puzzle :is(h2, .message)")) == ["From Gran"]
  expect maker.texts(css(".printout .answer :is(h2, .message)")) == ["The answer"]
  expect maker.count(css(".printout .puzzle h2")) == 0

  friend = open_for_a_friend(maker)
  expect friend.texts(css("header :is(h1, p)")) == ["A maze for you", "From Gran"]
}
