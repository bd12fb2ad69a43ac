// Helpers for what the page tests do and read. Tufts go by the numbers that they wear, from 1.
import test_tabs { BrowserTab, css, open_tab, wait }

pub fn tuft(number: Int) -> Text { css(".tuft[data-tuft='{number}']") }

pub fn line(number: Int) -> Text { css("[data-line='{number}']") }

pub fn order_button(number: Int) -> Text { css("[data-order='{number}']") }

// Nothing can be cut until its preview has been up for this long.
pub fn glance() { wait(100ms) }

pub fn clip(tab: BrowserTab, numbers: [Int]) {
  for number in numbers {
    tab.hover(tuft(number))
    glance()
    tab.click(tuft(number))
    wait(1s)
  }
}

// A click as a finger's tap arrives. It moves neither the pointer nor the focus, which would aim or
// close the scissors by themselves.
pub fn touch(tab: BrowserTab, target: Str) { tab.fire_event(target, "click") }

pub fn numbers_in(tab: BrowserTab, selector: Str) -> List<Int> {
  tab.texts(css(selector)).map(text => text.to_int() else panic("{text} isn't a number"))
}

// The numbers on the dog, which have to be on just the tufts that haven't fallen.
pub fn standing(tab: BrowserTab) -> List<Int> {
  numbers = numbers_in(tab, ".tuft-number")
  expect_only(tab, ".tuft:not(.fallen)", numbers)
  numbers
}

// The numbers that the preview has turned red, which have to be on just the tufts that it outlines.
pub fn marked(tab: BrowserTab) -> List<Int> {
  numbers = numbers_in(tab, ".doomed .tuft-number")
  expect_only(tab, ".cut-line", numbers)
  expect_only(tab, ".tuft.doomed", numbers)
  numbers
}

fn expect_only(tab: BrowserTab, selector: Str, numbers: [Int]) {
  others = numbers.map(number => ":not([data-tuft='{number}'])").join("")
  expect tab.count(css(selector)) == numbers.size and tab.count(css(selector + others)) == 0
}

pub fn effects(tab: BrowserTab) -> List<Text> { tab.texts(css(".effects li")) }

pub fn causes(tab: BrowserTab) -> List<Text> { tab.texts(css(".causes li")) }

pub fn taken_order(tab: BrowserTab) -> Int? {
  taken = [1, 2, 3].filter(it => tab.has_text(order_button(it), "Drop order"))
  expect taken.size <= 1 and tab.count(css(".taken")) == taken.size
  expect tab.count(css(".condition")) == 6 * taken.size
  taken.first()
}

pub fn shown_hint(tab: BrowserTab) -> Text { tab.texts(css(".hint p")).join("") }

pub fn met(tab: BrowserTab) -> List<Text> { tab.texts(css(".met .condition")) }

pub fn rosettes(tab: BrowserTab) -> List<Text> {
  tab.texts(css(".shelf .won")).map(it => it.replace("(Won)", "").trim())
}

// The orders that have a medal beside them, for the dog that's being clipped.
pub fn medals(tab: BrowserTab) -> List<Int> {
  won = [1, 2, 3].filter(number => {
    tab.attribute(css("[data-order='{number}'] .medal"), "aria-label") == "Medal won"
  })

  expect tab.count(css(".order .awarded")) == won.size and tab.count(css(".order .medal")) == 3
  won
}

pub fn shown_title(tab: BrowserTab) -> Text { tab.texts(css("#tale-title")).join("") }

pub fn copied_lines(tab: BrowserTab) -> List<Text> {
  tab.click("Copy tale and link")
  (tab.copied() else panic("nothing was copied")).lines().map(line => "{line}")
}

pub fn open_copied_link(tab: BrowserTab) -> BrowserTab {
  link = copied_lines(tab).last() else ""
  open_tab("/?{link.cut('?').1 else ""}", browser: "friend")
}
