import test_tabs { css }
import ./reading { open_still }

with test_tabs

test "on a phone, each step fits the screen and leads to the top of the next" {
  tab = open_still("/")
  tab.resize(360, 640)
  for (button, heading) in [
    ("Send an echo through it", "Listen for dead ends"),
    ("Try solving it", "Find the picture"),
    ("Print it or send it", "Give it away"),
  ] {
    expect not tab.overflows_horizontally(css("html, .panel"))
    tab.click(button)
    expect tab.texts(css(".panel h2")) == [heading]
    expect tab.bounding_box(css(".board, .preview")).y >= 0.0
  }

  expect not tab.overflows_horizontally(css("html, .panel"))
}

test "random use doesn't break the page" {
  set_time_limit(120s)
  open_still("/").run_random_steps(60)
}
