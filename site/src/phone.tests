import test_tabs { BrowserTab, css, open_blank_tab }
import ./groomer { glance, line, marked, standing, tuft }

with test_tabs

fn open_phone(address: Str) -> BrowserTab {
  tab = open_blank_tab()
  tab.add_touch_screen()
  tab.resize(360, 740)
  tab.visit(address)
  tab
}

test "the page and its buttons fit a phone" {
  tab = open_phone(each("/", "/?story=marrow&cuts=2-4-6-10&finished=yes"))
  expect not tab.overflows_horizontally(css("html"))
  button = tab.bounding_box(css(".finish"))
  expect button.x + button.width <= 360.0 and button.y + button.height <= 740.0
}

test "Snip cuts what a tap has previewed, and a tap on the wall thinks better of it" {
  tab = open_phone("/")
  tab.tap(tuft(10))
  expect marked(tab) == [10, 11]
  tab.tap(css(".speech"))
  expect marked(tab) == [] and not tab.is_visible("Snip")
  tab.tap(line(1))
  glance()
  tab.tap("Snip")
  expect standing(tab)[..2] == [3, 4] and standing(tab).size == 18
}

test "Snip cuts what a tap has previewed, though a keyboard left the focus on another line" {
  tab = open_phone("/")
  tab.focus(line(3))
  tab.tap(line(1))
  glance()
  tab.tap("Snip")
  expect standing(tab)[..2] == [3, 4]
}

test "showing the owner shows all that she says, on any screen and from any line of the story" {
  set_time_limit(120s)
  (width, height) = each((320, 568), (360, 740), (740, 340), (820, 1100), (915, 380), (1280, 800))
  tab = open_phone("/?story=goose&cuts=1-3-4-9-10-12-20")  // She has most to say about this one.
  tab.resize(width, height)
  tab.focus(line(each(6, 19)))
  tab.press("escape")
  tab.tap("Show the owner")
  speech = tab.bounding_box(css(".speech"))
  expect speech.y >= 0.0 and speech.y + speech.height <= F64(height)
  expect not speech.overlaps(tab.bounding_box(css(".sheet > footer")))
}

fn is_in_window(tab: BrowserTab, target: Str, width: Int, height: Int) -> Bool {
  box = tab.bounding_box(target)
  box.x >= 0.0
    and box.x + box.width <= F64(width)
    and box.y >= 0.0
    and box.y + box.height <= F64(height)
}

fn hidden_tufts(tab: BrowserTab, width: Int, height: Int) -> List<Int> {
  panels = [".tray", ".sheet > footer"].map(it => tab.bounding_box(css(it)))
  standing(tab).filter(number => {
    box = tab.bounding_box(tuft(number))
    not is_in_window(tab, tuft(number), width, height) or panels.any(it => it.overlaps(box))
  })
}

test "a phone on its side shows every tuft, and then the preview's words and Snip too" {
  set_time_limit(120s)
  (width, height) = each((844, 390), (667, 375))
  tab = open_phone("/?story=goose&cuts=6")
  tab.resize(width, height)
  expect standing(tab).size == 19 and hidden_tufts(tab, width, height) == []
  tab.tap(tuft(4))
  expect marked(tab) == [4, 8] and hidden_tufts(tab, width, height) == []
  expect is_in_window(tab, css(".effects li", text: "Takes 8 with it"), width, height)
  expect is_in_window(tab, "Snip", width, height)
}

test "a finger that slides over the coat aims at nothing" {
  tab = open_phone("/")
  tab.finger_down(tuft(10), 20.0, 20.0)
  tab.finger_move(tuft(10), 20.0, -60.0)
  tab.finger_up()
  expect marked(tab) == [] and standing(tab).size == 20
}
