// Hint, as a reader meets it.
import test_tabs { BrowserTab, css, open_tab }
import ./groomer { clip, marked, medals, met, order_button, rosettes, shown_hint, standing, tuft }

with test_tabs

fn ask(tab: BrowserTab) -> Text {
  tab.click("Hint")
  shown_hint(tab)
}

test "following the hints wins a medal and a rosette, which outlast a reload" {
  tab = open_tab("/?story=goose&order=2")
  expect met(tab) == ["0 of 7 snips used", "Tip of the tail on"]
  for number in [1, 3, 4, 7, 9, 10, 12] {
    expect shown_hint(tab) == "" and ask(tab) == "Clip {number}."
    clip(tab, [number])
  }

  expect ask(tab) == "It's filled. Show the owner." and standing(tab) == [6, 8, 17, 18, 19, 20]
  expect met(tab).size == 6 and met(tab).has("7 of 7 snips used") and medals(tab) == []
  tab.click("Show the owner")
  tab.reload()
  tab.click("Keep clipping")
  expect medals(tab) == [2] and rosettes(tab) == ["a haunting"]
}

test "the right dog with a snip too many has to be undone" {
  tab = open_tab("/?story=goose&order=2&cuts=2-1-3-4-7-9-10-12")
  expect standing(tab) == [6, 8, 17, 18, 19, 20] and tab.is_visible("8 of 7 snips used")
  expect ask(tab) == "No further cuts can fill it. Undo 4 cuts."
  tab.click("Show the owner")
  tab.click("Keep clipping")
  for _ in 0..4 { tab.click("Undo") }

  expect ask(tab) == "Clip 9."
}

test "the same tufts get another hint if a snip was wasted" {
  tab = open_tab("/?story=marrow&order=3&cuts=2-4")
  tufts = standing(tab)
  expect ask(tab) == "Clip 6."
  tab.visit("/?story=marrow&order=3&cuts=2-5-4")
  expect standing(tab) == tufts and ask(tab) == "No further cuts can fill it. Undo 2 cuts."
  tab.click("Undo")
  expect shown_hint(tab) == "" and ask(tab) == "No further cuts can fill it. Undo 1 cut."
  tab.click("Undo")
  expect ask(tab) == "Clip 4."
}

test "no Hint is offered without an order" {
  tab = open_tab("/?story=goose&cuts=2-7")
  expect not tab.is_visible("Hint")
  tab.click(order_button(1))
  expect tab.is_visible("Hint")
}

test "a hint cuts, marks and costs nothing, and stays while the haircut does" {
  tab = open_tab("/?story=goose&order=1")
  tab.press_in("Hint", "enter")
  expect shown_hint(tab) == "Clip 1." and marked(tab) == [] and standing(tab).size == 20
  expect met(tab).has("0 of 10 snips used") and tab.is_disabled("Undo")
  tab.hover(tuft(4))
  tab.press("escape")
  tab.press("ctrl+z")
  expect shown_hint(tab) == "Clip 1."
}

test "a hint goes with its haircut, its order or its customer, and doesn't come back with them" {
  (away, back) = each(
    ("Start over", "Undo"),
    (order_button(1), order_button(2)),
    (order_button(2), order_button(2)),
    ("Miss Adeyemi", "Mrs. Pargeter"),
  )

  tab = open_tab("/?story=goose&order=2&cuts=1&marrow-order=2")
  expect ask(tab) == "Clip 3."
  for target in [away, back] {
    tab.click(target)
    expect shown_hint(tab) == ""
  }
}
