// What the page tests do and read. Tufts go by the numbers that they wear, from 1.
import test_tabs { BrowserTab, css, wait }
import ./coat { spots }

pub fn tuft(number: Int) -> Text { css(".tuft[data-tuft='{number}']") }

pub fn line(number: Int) -> Text { css("[data-line='{number}']") }

// Nothing can be cut until its preview has been up for this long.
pub fn glance() { wait(100ms) }

pub fn clip(tab: BrowserTab, numbers: [Int]) {
  for number in numbers {
    tab.hover(tuft(number))
    glance()
    tab.click(tuft(number))
    wait(1s)
  }
}

pub fn numbers_in(tab: BrowserTab, selector: Str) -> List<Int> {
  tab.texts(css(selector)).map(text => text.to_int() else panic("{text} isn't a number"))
}

// The numbers on the dog, which have to be on just the tufts that haven't fallen.
pub fn standing(tab: BrowserTab) -> List<Int> {
  numbers = numbers_in(tab, ".tuft-number")
  expect_only(tab, ".tuft:not(.fallen)", numbers)
  numbers
}

// The numbers that the preview has turned red, which have to be on just the tufts that it outlines.
pub fn marked(tab: BrowserTab) -> List<Int> {
  numbers = numbers_in(tab, ".doomed .tuft-number")
  expect_only(tab, ".cut-line", numbers)
  expect_only(tab, ".tuft.doomed", numbers)
  numbers
}

fn expect_only(tab: BrowserTab, selector: Str, numbers: [Int]) {
  others = numbers.map(number => ":not([data-tuft='{number}'])").join("")
  expect tab.count(css(selector)) == numbers.size and tab.count(css(selector + others)) == 0
}

pub fn effects(tab: BrowserTab) -> List<Text> { tab.texts(css(".effects li")) }

// Whether these are all the group's arrows, each drawn from beside one tuft to beside the other.
pub fn has_arrows(tab: BrowserTab, group: Str, arrows: [(Int, Int)]) -> Bool {
  tab.count(css(".{group} .thread")) == arrows.size and arrows.all(((from, to)) => {
    line = css(".{group} [data-from='{from}'][data-to='{to}'] .thread-line")
    numbers = (tab.attribute(line, "d") else "").words().list().filter_map(word => word.to_float())
    is_beside(from, numbers[0], numbers[1]) and is_beside(to, numbers[4], numbers[5])
  })
}

fn is_beside(number: Int, x: F64, y: F64) -> Bool {
  (spots[number - 1].x - x).abs() < 24.0 and (spots[number - 1].y - y).abs() < 24.0
}
