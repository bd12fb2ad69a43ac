// What the page tests do and read. Tufts go by the numbers that they wear, from 1.
import test_tabs { BrowserTab, css, wait }

pub fn tuft(number: Int) -> Text { css(".tuft[data-tuft='{number}']") }

pub fn line(number: Int) -> Text { css("[data-line='{number}']") }

pub fn clip(tab: BrowserTab, numbers: [Int]) {
  for number in numbers {
    tab.hover(tuft(number))
    tab.click(tuft(number))
    wait(1s)
  }
}

pub fn numbers_in(tab: BrowserTab, selector: Str) -> List<Int> {
  tab.texts(css(selector)).map(text => text.to_int() else panic("{text} isn't a number"))
}

pub fn standing(tab: BrowserTab) -> List<Int> { numbers_in(tab, ".tuft:not(.fallen) .tuft-number") }

pub fn marked(tab: BrowserTab) -> List<Int> { numbers_in(tab, ".tuft.doomed .tuft-number") }

pub fn effects(tab: BrowserTab) -> List<Text> { tab.texts(css(".effects li")) }
