// Showing the owner a dog that has an order.
import test_tabs { BrowserTab, css, open_tab }
import ./appointments { address_of, filling_cuts }
import ./customers
import ./groomer { medals, order_button, rosettes, standing }
import ./plain_story { count_linking_words }

with test_tabs

fn reply(tab: BrowserTab) -> Text { tab.texts(css(".reply .words")).join("") }

test "each order wins its own medal and no other, with its own remark" {
  set_time_limit(120s)
  (guest, place) = (each(0..3), each(0..3))
  customer = customers.all()[guest]
  tab = open_tab(address_of(guest, place + 1, filling_cuts[guest][place]))
  expect medals(tab) == []
  tab.click("Show the owner")
  expect reply(tab) == "“{customer.orders[place].praise}”"
    and tab.count(css(".reply .awarded")) == 1
  expect count_linking_words(reply(tab)) == 0 and tab.is_visible("Order {place + 1}, filled")
  for other in customers.all() {
    tab.visit("/?story={other.id}")
    expect medals(tab) == if other.id == customer.id { [place + 1] } else { List<Int>() }
  }
}

test "she names just the conditions that were missed, and the rosette is won as ever" {
  (address, complaints, rosette) = each(
    (
      "order=2&cuts=2-1-3-4-7-9-10-12",
      "I counted 8 snips, and I'm only paying for 7.",
      "a haunting",
    ),
    (
      "order=3&cuts=2-3-4-6",
      "I wanted the blame for 7 laid on 3. The haircut I asked for was The Feather Duster.",
      "a courtship",
    ),
    (
      "order=3&cuts=2-1-3-4-7-9-10-20-12",
      "The ending was to be a courtship. I wanted the blame for 7 laid on 3. "
        + "The haircut I asked for was The Feather Duster. "
        + "I counted 9 snips, and I'm only paying for 7. You've had the tip of his tail off.",
      "",
    ),
  )

  tab = open_tab("/?story=goose&{address}")
  tab.click("Show the owner")
  expect reply(tab) == "“{complaints}”" and rosettes(tab).join("") == rosette
  expect tab.has_text(css(".reply"), "not filled") and tab.count(css(".awarded")) == 0
  tab.click("Keep clipping")
  expect medals(tab) == []
}

test "a haircut wins no medal for an order that isn't taken, and her opinion is the same" {
  tab = open_tab("/?story=goose&cuts=1-3-4-7-9-10-12")
  tab.click("Show the owner")
  opinion = tab.texts(css(".speech"))
  expect reply(tab) == ""
  for number in [1, 2] {
    tab.click("Keep clipping")
    tab.click(order_button(number))
    expect medals(tab) == []
    tab.click("Show the owner")
    expect tab.texts(css(".speech")) == opinion
  }

  tab.click("Start over")
  expect medals(tab) == [2]
  tab.click("Undo")
  expect standing(tab) == [6, 8, 17, 18, 19, 20] and medals(tab) == [2]
}

test "a link wins its medal only by being shown, and an older rosette is kept" {
  tab = open_tab("/")
  tab.store(:local, "shaggy-dog-rosettes", `{"won":["theft"]}`)
  tab.visit("/?story=ferry&order=3&cuts=1-4-5-6-10&finished=yes")
  expect rosettes(tab) == [] and tab.count(css(".awarded")) == 0
  tab.click("Keep clipping")
  expect medals(tab) == []
  tab.click("Show the owner")
  tab.click("Keep clipping")
  expect medals(tab) == [3] and rosettes(tab) == ["a racket"]
  tab.click("Mrs. Pargeter")
  expect medals(tab) == [] and rosettes(tab) == ["a theft"]
}

test "two tabs add to the same medals" {
  first = open_tab("/?story=goose&order=2&cuts=1-3-4-7-9-10-12")
  second = open_tab("/?story=goose&order=3&cuts=1-4-5-6-9-10-17")
  for button in ["Show the owner", "Keep clipping"] {
    first.click(button)
    second.click(button)
  }

  expect medals(first) == [2, 3] and medals(second) == [2, 3]
}

test "she doesn't praise an ankle that's bare" {
  (address, ankles) = each(
    ("goose&order=2&cuts=1-3-4-7-9-10-12", 3),
    ("goose&order=2&cuts=1-4-7-10-12-13-19", 4),
    ("ferry&order=3&cuts=1-4-5-6-10", 3),
  )

  tab = open_tab("/?story={address}")
  expect standing(tab).count(it => it is 8 | 9 | 17 | 18) == ankles
  tab.click("Show the owner")
  expect tab.count(css(".reply .awarded")) == 1
  said = tab.texts(css(".speech, .reply .words, .tray .words"))
  expect said.size == 3
  for words in if ankles == 4 { ["three", "bare"] } else { ["four", "each ankle"] } {
    expect said.filter(it => it.contains(words)) == []
  }

  expect said.filter(it => it.contains("his ankles")) == [] or ankles == 4
}
