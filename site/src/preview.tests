// All that a preview says, for every tuft, against the plain account of what its cut would do.
import test_tabs { css, open_tab }
import ./customers
import ./groomer { causes, clip, effects, glance, marked, standing, touch, tuft }
import ./plain_story { PlainStory }
import ./tray_checks { expect_preview, expect_report }

with test_tabs

test "each tuft's preview says all that its cut then does" {
  set_time_limit(120s)
  customer = customers.all()[each(0..customers.all().size)]
  plain = PlainStory { story: customer.story }
  tab = open_tab("/?story={customer.id}")
  for number in 1..=20 {
    tab.hover(tuft(number))
    expect_preview(tab, plain, number)
    clip(tab, [number])
    expect standing(tab) == plain.without(number).standing()
    expect_report(tab, plain, number)
    tab.click("Undo")
  }
}

test "the end of the story finds new causes too" {
  tab = open_tab("/?story=goose")
  tab.hover(tuft(8))
  expect effects(tab) == ["Falls alone", "17 will lean on 16"]
  tab.hover(tuft(18))
  expect effects(tab)
    == ["Falls alone", "19 will lean on 14", "20 will lean on 16", "Turns it into a courtship"]
}

test "a preview lists its tuft's causes in order, and marks none of them" {
  tab = open_tab("/?story=goose&cuts=2-7")
  tab.hover(tuft(10))
  expect causes(tab) == ["2 gone", "5 in use", "7 gone", "9 spare", "8 spare"]
  expect marked(tab) == [10, 11]
  tab.hover(tuft(1))
  expect tab.texts(css(".causes")) == ["An opening, which needs no cause"]
}

test "a preview doesn't outlive the haircut that it was for" {
  change = each("Undo", "Start over", "Miss Adeyemi", "Show the owner")
  tab = open_tab("/?story=goose&cuts=2-3-4-6")
  touch(tab, tuft(15))
  expect marked(tab).has(15)
  glance()
  tab.click(change)
  if change == "Show the owner" { tab.click("Keep clipping") }
  expect marked(tab) == [] and tab.count(css(".scissors, .quoted, .shifts")) == 0

  // The next tap has to show a fresh preview, and cut nothing.
  before = standing(tab)
  touch(tab, tuft(15))
  expect standing(tab) == before and marked(tab).has(15)
}

test "Undo by the keyboard closes the scissors, though the pointer hasn't moved" {
  tab = open_tab("/?story=goose&cuts=1")
  tab.hover(tuft(5))
  expect marked(tab) == [5]
  tab.press("ctrl+z")
  expect standing(tab).size == 20 and marked(tab) == []
}
