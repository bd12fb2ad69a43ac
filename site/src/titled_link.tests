// A reader's title in the address, and how long it lasts.
import test_tabs { css, open_tab }
import ./groomer { clip, copied_lines, medals, open_copied_link, rosettes, shown_title }
import ./plain_story { count_linking_words }

with test_tabs

const racket = "/?story=ferry&order=3&cuts=1-4-5-6-10&finished=yes"

test "a link's title wins nothing, and goes with Keep clipping" {
  tab = open_tab("{racket}&title=Edam+and+Eve")
  expect shown_title(tab) == "Edam and Eve" and tab.address() == "{racket}&title=Edam+and+Eve"
  expect rosettes(tab) == [] and tab.count(css(".awarded")) == 0
  tab.click("Keep clipping")
  expect tab.address() == "/?story=ferry&order=3&cuts=1-4-5-6-10" and medals(tab) == []
  tab.click("Show the owner")
  expect shown_title(tab) == "Nothing to Declare" and tab.address() == racket
  tab.click("Keep clipping")
  expect medals(tab) == [3] and rosettes(tab) == ["a racket"]
}

test "a link's title is tidied, and heads the copied tale" {
  tab = open_tab("{racket}&goose=1&title=+Edam%20%20and%0AEve.+")
  expect shown_title(tab) == "Edam and Eve." and copied_lines(tab)[0] == "Edam and Eve."
  expect tab.address() == "{racket}&title=Edam+and+Eve%2E&goose=1"
  expect open_copied_link(tab).address() == "{racket}&title=Edam+and+Eve%2E"
}

test "a link's title is ignored if the tale isn't finished" {
  address = each("/?story=goose&cuts=2&finished=yes", "/?story=goose&cuts=2-3-4-6")
  tab = open_tab("{address}&title=Early")
  expect tab.address() == address.replace("&finished=yes", "")
  expect tab.count(css(".ramble")) == 1 and not tab.screen().contains("Early")
  if address.ends_with("yes") { clip(tab, [3, 4, 6]) }
  tab.click("Show the owner")
  expect shown_title(tab) == "Major and Mrs." and not tab.address().contains("title")
}

test "a link's title is ignored if it can't be used" {
  title = each("a".repeat(41), "", "+++", "Edam%00Eve", "So+Long", "Just+because")
  tab = open_tab("{racket}&title={title}")
  expect shown_title(tab) == "Nothing to Declare" and tab.address() == racket
  expect count_linking_words(tab.texts(css("body"))[0])
    == count_linking_words(tab.texts(css(".tale"))[0])
}

test "a title is dropped with its showing, and doesn't come back" {
  tab = open_tab("{racket}&title=Edam+and+Eve")
  way_out = each("Keep clipping", "Undo", "Start over", "Mrs. Pargeter")
  if way_out == "Undo" { tab.press("ctrl+z") } else { tab.click(way_out) }
  expect not tab.address().contains("title") and not tab.screen().contains("Edam and Eve")
  match way_out {
    "Undo" => clip(tab, [10])
    "Start over" => tab.click("Undo")
    "Mrs. Pargeter" => tab.click(css("[role=tab]:last-child"))
    else => {}
  }

  tab.click("Show the owner")
  expect shown_title(tab) == "Nothing to Declare" and tab.address() == racket
}

test "a title outlasts Escape, and a press on the tab of the customer who's there" {
  tab = open_tab("{racket}&title=Edam+and+Eve")
  tab.press("escape")
  tab.click(css("[role=tab][aria-selected=true]"))
  expect shown_title(tab) == "Edam and Eve"
}
