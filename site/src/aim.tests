// The mouse, the keyboard and a finger share one pair of scissors.
import test_tabs { css, open_tab }
import ./groomer { clip, glance, line, marked, numbers_in, standing, tuft }

with test_tabs

test "the keyboard's preview stays when a line slides from under the resting mouse" {
  tab = open_tab("/")
  tab.hover(line(5))
  tab.focus(line(1))
  tab.hover(css("h1"))
  expect marked(tab) == [1, 2]
}

test "one click clips a tuft, though a line had the focus" {
  tab = open_tab("/")
  tab.focus(line(each(3, 10)))
  clip(tab, [10])
  expect standing(tab).size == 18
}

// Voice control and screen readers move the pointer or the focus, and click in the same instant.
test "a press that comes with its own aim only shows the preview" {
  is_by_key = each(false, true)
  tab = open_tab("/")
  for left in [20, 18] {
    if is_by_key { tab.press_in(line(1), "enter") } else { tab.click(tuft(1)) }
    expect standing(tab).size == left
    if left == 20 { expect marked(tab) == [1, 2] }
    glance()
  }
}

// A few tufts are enough, and the mouse and the focus then often meet on one.
type Number = Int where 1 <= it <= 3
type Move = point(Number) | point_at_line(Number) | point_away | focus(Number) | focus_away
type Moves = List<Move> where it.size <= 8

test "the preview is of the latest aim, until whatever made that aim moves off" (moves: Moves) {
  set_time_limit(120s)
  tab = open_tab("/")
  var aim: List<Int> = [], is_by_mouse = false
  for move in moves {
    match move {
      :point(number) => tab.hover(tuft(number))
      :point_at_line(number) => tab.hover(line(number))
      :point_away => tab.hover(css("h1"))
      :focus(number) => if tab.is_focused(line(number)) {
        continue
      } else {
        tab.focus(line(number))
      }
      :focus_away => tab.focus(css(".ramble"))
    }

    match move {
      :point(number) | :point_at_line(number) | :focus(number) => {
        aim = [number]
        is_by_mouse = move is not :focus(_)
      }
      :point_away => if is_by_mouse { aim = [] }
      :focus_away => if not is_by_mouse { aim = [] }
    }

    expect numbers_in(tab, ".quoted .puff") == aim
  }
}
