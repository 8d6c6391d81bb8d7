import test_tabs { css }
import ./reading { drag_through, floor, loop_corners, open_for_a_friend, open_still, pieces }

with test_tabs

test "a friend gets the same maze, title and message, but not the answer" {
  maker = open_still("/")
  drag_through(maker, loop_corners())
  maker.click("Regrow")
  maker.click("Decoy bridges")
  made = floor(maker)
  maker.click("Print")
  maker.type("Title", "Zoë is 7. #1!")
  maker.type("Message", "From Gran")
  maker.click("Copy a link to the puzzle")

  friend = open_for_a_friend(maker)
  expect friend.texts(css("header :is(h1, p)")) == ["Zoë is 7. #1!", "From Gran"]
  expect floor(friend) == made and pieces(friend, ".printout .floor") == made
  expect friend.count(css(".route")) == 0
  drag_through(friend, loop_corners())
  expect friend.is_visible("You found it!") and friend.stored_keys(:local) == ["link-trail"]
  friend.click("Make a maze of your own")
  expect friend.is_visible("Draw one line")
}

test "a link that's cut short, of an unknown kind, or whose line breaks the rules, is explained" {
  code = each(
    "maze...2.2.eee",
    "long...2.2.eee.1.1.classic",
    "maze...2.2.eeww.1.1.classic",
    "maze...9223372036854775807.2.eee.1.1.classic",
  )
  expect open_still("/#{code}").is_visible("This link has lost its way")
}

test "a link with no title gets the usual one" {
  expect open_still("/#maze...2.2.eee.1.1.classic").texts(css("h1")) == ["A maze for you"]
}
