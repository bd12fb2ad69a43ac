// Undo and Start over, as a reader meets them.
import test_tabs { css, open_tab }
import ./groomer { clip, standing }

with test_tabs

const courtship: List<Int> = [1, 15, 16, 17, 18, 19, 20]

test "Undo takes back cuts and a Start over, latest first" {
  tab = open_tab("/?story=goose&cuts=2-3-4-6")
  expect standing(tab) == courtship
  tab.click("Start over")
  expect standing(tab).size == 20 and tab.is_disabled("Start over")
  clip(tab, [1])
  expect standing(tab).size == 18
  tab.click("Undo")
  expect standing(tab).size == 20 and tab.address() == "/?story=goose"
  tab.click("Undo")
  expect standing(tab) == courtship and tab.is_visible("Sounds like a courtship")
  expect tab.address() == "/?story=goose&cuts=2-3-4-6"
  tab.click("Undo")
  expect standing(tab).size == 16 and tab.address() == "/?story=goose&cuts=2-3-4"
}

test "a finished tale that was started over comes back ready for clipping, and wins nothing" {
  tab = open_tab("/?story=goose&cuts=2-3-4-6&finished=yes")
  tab.click("Start over")
  tab.click("Miss Adeyemi")
  expect tab.is_disabled("Undo")
  tab.click("Mrs. Pargeter")
  tab.press("ctrl+z")
  expect standing(tab) == courtship and not tab.is_disabled("Show the owner")
  expect tab.count(css(".won")) == 0 and tab.address() == "/?story=goose&cuts=2-3-4-6"
}

test "the keys take back a Start over at once, though its button has gone or is disabled" {
  tab = open_tab("/?story=goose&cuts=6-4-2-3{each("", "&finished=yes")}")
  tab.click("Start over")
  tab.press("ctrl+z")
  expect tab.address() == "/?story=goose&cuts=6-4-2-3"
}

test "a reload forgets a Start over" {
  tab = open_tab("/?story=goose&cuts=2")
  tab.click("Start over")
  expect not tab.is_disabled("Undo")
  tab.reload()
  expect standing(tab).size == 20 and tab.is_disabled("Undo")
}
