import test_tabs { BrowserTab, css, open_tab }
import ./groomer { clip, rosettes }

with test_tabs

fn finish_with(tab: BrowserTab, cuts: [Int]) {
  clip(tab, cuts)
  tab.click("Show the owner")
}

test "a rosette is won by showing the owner, and is kept" {
  tab = open_tab("/")
  clip(tab, [2, 3, 4, 6])
  expect rosettes(tab) == []
  tab.click("Show the owner")
  expect rosettes(tab) == ["a courtship"] and tab.count(css(".prize.dye-pink")) == 1
  tab.reload()
  expect rosettes(tab) == ["a courtship"]
  tab.click("Miss Adeyemi")
  expect rosettes(tab) == []
}

test "a tale with no punchline wins nothing" {
  tab = open_tab("/")
  finish_with(tab, [2, 3, 4, 6, 20])
  expect tab.is_visible("It was a courtship")
  expect rosettes(tab) == [] and tab.count(css(".prize")) == 0
}

test "two tabs add to the same shelf" {
  first = open_tab("/")
  second = open_tab("/")
  finish_with(first, [2, 3, 4, 6])
  finish_with(second, [3, 4, 6, 10, 12, 15])
  expect rosettes(first) == ["a rescue", "a courtship"] and rosettes(second) == rosettes(first)
}

test "the fifth rosette is best in show" {
  tab = open_tab("/")
  tab.store(:local, "shaggy-dog-rosettes", `{"won":["rescue","theft","feud","haunting"]}`)
  expect not tab.has_text(css(".shelf"), "Best in show!")
  finish_with(tab, [2, 3, 4, 6])
  expect tab.has_text(css(".shelf"), "Best in show!")
}
