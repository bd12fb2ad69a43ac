// What the page tests do and read. Tufts go by the numbers that they wear, from 1.
import test_tabs { BrowserTab, css, wait }

pub fn tuft(number: Int) -> Text { css(".tuft[data-tuft='{number}']") }

pub fn line(number: Int) -> Text { css("[data-line='{number}']") }

pub fn clip(tab: BrowserTab, numbers: [Int]) {
  for number in numbers {
    tab.hover(tuft(number))
    tab.click(tuft(number))
    wait(1s)
  }
}

pub fn numbers_in(tab: BrowserTab, selector: Str) -> List<Int> {
  tab.texts(css(selector)).map(text => text.to_int() else panic("{text} isn't a number"))
}

// The numbers on the dog, which have to be on just the tufts that haven't fallen.
pub fn standing(tab: BrowserTab) -> List<Int> {
  numbers = numbers_in(tab, ".tuft-number")
  expect_only(tab, ".tuft:not(.fallen)", numbers)
  numbers
}

// The numbers that the preview has turned red, which have to be on just the tufts that it outlines.
pub fn marked(tab: BrowserTab) -> List<Int> {
  numbers = numbers_in(tab, ".doomed .tuft-number")
  expect_only(tab, ".cut-line", numbers)
  expect_only(tab, ".tuft.doomed", numbers)
  numbers
}

fn expect_only(tab: BrowserTab, selector: Str, numbers: [Int]) {
  others = numbers.map(number => ":not([data-tuft='{number}'])").join("")
  expect tab.count(css(selector)) == numbers.size and tab.count(css(selector + others)) == 0
}

pub fn effects(tab: BrowserTab) -> List<Text> { tab.texts(css(".effects li")) }
