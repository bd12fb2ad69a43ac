// The mouse, the keyboard and a finger share one pair of scissors.
import test_tabs { css, open_tab }
import ./groomer { clip, line, marked, standing }

with test_tabs

test "the keyboard's preview stays when a line slides from under the resting mouse" {
  tab = open_tab("/")
  tab.hover(line(5))
  tab.focus(line(1))
  tab.hover(css("h1"))
  expect marked(tab) == [1, 2]
}

test "one click clips a tuft, though a line had the focus" {
  tab = open_tab("/")
  tab.focus(line(each(3, 10)))
  clip(tab, [10])
  expect standing(tab).size == 18
}
