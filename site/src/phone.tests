import test_tabs { BrowserTab, css, open_blank_tab }
import ./groomer { glance, line, marked, standing, tuft }

with test_tabs

fn open_phone(address: Str) -> BrowserTab {
  tab = open_blank_tab()
  tab.add_touch_screen()
  tab.resize(360, 740)
  tab.visit(address)
  tab
}

test "the page and its buttons fit a phone" {
  tab = open_phone(each("/", "/?story=marrow&cuts=2-4-6-10&finished=yes"))
  expect not tab.overflows_horizontally(css("html"))
  button = tab.bounding_box(css(".finish"))
  expect button.x + button.width <= 360.0 and button.y + button.height <= 740.0
}

test "Snip cuts what a tap has previewed, and a tap on the wall thinks better of it" {
  tab = open_phone("/")
  tab.tap(tuft(10))
  expect marked(tab) == [10, 11]
  tab.tap(css(".speech"))
  expect marked(tab) == [] and not tab.is_visible("Snip")
  tab.tap(line(1))
  glance()
  tab.tap("Snip")
  expect standing(tab)[..2] == [3, 4] and standing(tab).size == 18
}

test "Snip cuts what a tap has previewed, though a keyboard left the focus on another line" {
  tab = open_phone("/")
  tab.focus(line(3))
  tab.tap(line(1))
  glance()
  tab.tap("Snip")
  expect standing(tab)[..2] == [3, 4]
}

test "showing the owner shows what she says" {
  tab = open_phone("/?story=marrow&cuts=2-4-6-10")
  tab.tap("Show the owner")
  expect tab.bounding_box(css(".speech")).y >= 0.0
}

test "a finger that slides over the coat aims at nothing" {
  tab = open_phone("/")
  tab.finger_down(tuft(10), 20.0, 20.0)
  tab.finger_move(tuft(10), 20.0, -60.0)
  tab.finger_up()
  expect marked(tab) == [] and standing(tab).size == 20
}
