import test_tabs { css, open_tab }
import ./customers
import ./groomer { clip, met, numbers_in, order_button, standing, taken_order, tuft }
import ./plain_order { plain_orders }

with test_tabs

test "she asks for each order in her own words, and the pad spells it out" {
  (guest, place) = (each(0..3), each(0..3))
  (customer, plain) = (customers.all()[guest], plain_orders[guest][place])
  tab = open_tab("/?story={customer.id}")
  expect taken_order(tab) is none and tab.is_visible(customer.greeting)
  tab.click(order_button(place + 1))
  expect taken_order(tab) == place + 1
  expect tab.texts(css(".speech")) == [Text(customer.orders[place].request)]
  expect numbers_in(tab, ".counted b") == plain.counted()
  expect tab.texts(css(".condition")) == [
    "Ending: {plain.ending}",
    "Blame: {plain.blamed} leans on {plain.cause}",
    "Haircut: The {plain.haircut}",
    "0 of {plain.snips} snips used",
    "8 tufts or fewer",
    "Tip of the tail on",
  ]
}

test "cuts already made count toward an order" {
  tab = open_tab("/?story=goose&cuts=2-3-4-6")
  tab.click(order_button(3))
  expect standing(tab) == [1, 15, 16, 17, 18, 19, 20] and numbers_in(tab, ".counted b") == [19, 20]
  expect met(tab)
    == ["Ending: a courtship", "4 of 7 snips used", "8 tufts or fewer", "Tip of the tail on"]
  expect tab.count(css(".conditions .sr-only", text: "Not met:")) == 2
}

test "the keys take, swap and drop an order" {
  tab = open_tab("/?story=goose")
  tab.press_in(order_button(1), "enter")
  expect taken_order(tab) == 1
  tab.press("tab")
  tab.press("space")
  expect taken_order(tab) == 2 and tab.is_focused(order_button(2))
  tab.press("enter")
  expect taken_order(tab) is none and tab.is_disabled("Undo")
}

test "Start over and Undo keep the order, and each dog has its own through a reload" {
  tab = open_tab("/?story=goose&cuts=3")
  tab.click(order_button(1))
  tab.click("Start over")
  expect taken_order(tab) == 1 and met(tab).has("0 of 10 snips used")
  tab.click(order_button(2))
  tab.click("Undo")
  expect not standing(tab).has(3) and taken_order(tab) == 2
  tab.click("Mrs. Kowalski")
  expect taken_order(tab) is none
  tab.click(order_button(3))
  expect tab.address() == "/?story=ferry&order=3&goose-order=2&goose=3"
  tab.reload()
  expect taken_order(tab) == 3
  tab.click("Mrs. Pargeter")
  expect taken_order(tab) == 2
  tab.click("Miss Adeyemi")
  expect taken_order(tab) is none
}

test "an address that has anything but 1, 2 or 3 takes no order" {
  number = each("4", "x", "0", "", "-1", "02", "%2B2", "2.0", "2-3", "%202")
  tab = open_tab("/?story=goose&order={number}&ferry-order={number}")
  expect taken_order(tab) is none and tab.address() == "/?story=goose"
}

test "a copied link has its own dog's order, and no other's" {
  tab = open_tab("/?story=ferry&order=3&cuts=1-4-5-6-10&finished=yes&goose-order=1")
  tab.click("Copy tale and link")
  expect (tab.copied() else "").ends_with("/?story=ferry&order=3&cuts=1-4-5-6-10&finished=yes")
}

test "an order forbids no cut, a tuft that falls with one is free, and Undo gives a snip back" {
  tab = open_tab("/?story=ferry")
  tab.click(order_button(3))
  clip(tab, [1, 3, 8, 17, 19])
  expect met(tab).has("5 of 5 snips used") and numbers_in(tab, ".counted del") == [8, 17]
  clip(tab, [20])
  expect tab.is_visible("6 of 5 snips used") and met(tab) == []
  tab.click("Undo")
  expect met(tab) == ["5 of 5 snips used", "Tip of the tail on"]
}

test "she still protests at a cut, and then asks for the next order that's taken" {
  tab = open_tab("/?story=goose")
  tab.click(order_button(2))
  clip(tab, [1])
  expect tab.has_text(css(".speech"), "as if I stole something")
  tab.click(order_button(3))
  expect tab.has_text(css(".speech"), "A romance, please")
}

test "a preview is the same with an order as without" {
  tab = open_tab("/?story=goose")
  number = each(6, 8, 20)
  tab.hover(tuft(number))
  preview = tab.texts(css(".tray"))
  tab.click(order_button(2))
  tab.hover(tuft(number))
  expect tab.texts(css(".tray")) == preview and preview[0].starts_with("{number}")
}
