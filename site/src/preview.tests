// All that a preview says, for every tuft, against the plain account of what its cut would do.
import test_tabs { BrowserTab, css, open_tab }
import ./customers
import ./groomer { causes, clip, effects, glance, has_arrows, marked, numbers_in, standing, tuft }
import ./plain_story { PlainStory }

with test_tabs

fn listed(numbers: [Int]) -> Text {
  (most, last) = numbers.map(it => " {it}").join(",").cut_last(',')
  if last is some(number) { "{most.trim()} and{number}" } else { most.trim() }
}

pub fn expect_preview(tab: BrowserTab, plain: PlainStory, number: Int) {
  losses = plain.losses(number)
  expect marked(tab) == losses and numbers_in(tab, ".line-of-story.doomed .puff") == losses
  expect numbers_in(tab, ".quoted .puff") == [number]
  expect has_arrows(tab, "shifts", plain.new_causes(number))

  var said: List<Text> = ["Falls alone"]
  if losses.size > 1 { said = ["Takes {listed(losses[1..])} with it"] }
  if losses.has(20) { said.push("Loses the punchline") }
  for (cause, leaner) in plain.new_causes(number) { said.push("{leaner} will lean on {cause}") }
  point = plain.without(number).point()
  if point != plain.point() { said.push("Turns it into {point.label}") }
  expect effects(tab) == said
  expect_causes(tab, plain, number)
}

fn expect_causes(tab: BrowserTab, plain: PlainStory, number: Int) {
  left = plain.standing()
  var said = List<Text>(), role = "in use"
  for cause in plain.causes(number) {
    said.push(
      if left.has(cause) { "{cause} {replace(edit role, "spare")}" } else { "{cause} gone" }
    )
  }

  expect causes(tab) == said
  expect tab.has_text(css(".tray"), "needs no cause") == said.is_empty()
}

// `plain` is the story as it was before the cut.
pub fn expect_report(tab: BrowserTab, plain: PlainStory, number: Int) {
  expect tab.texts(css(".tray-title")) == ["Snip! Down went {listed(plain.losses(number))}."]
  new_causes = plain.new_causes(number)
  expect numbers_in(tab, ".shifted .puff") == new_causes.map(it => it.1)

  var said = new_causes.map(((cause, leaner)) => "{leaner} now leans on {cause}")
  point = plain.without(number).point()
  said.push(
    if point == plain.point() {
      "It's still {point.label}"
    } else {
      "It has turned into {point.label}"
    }
  )
  expect effects(tab) == said
}

test "each tuft's preview says all that its cut then does" {
  set_time_limit(120s)
  customer = customers.all()[each(0..customers.all().size)]
  plain = PlainStory { story: customer.story }
  tab = open_tab("/?story={customer.id}")
  for number in 1..=20 {
    tab.hover(tuft(number))
    expect_preview(tab, plain, number)
    clip(tab, [number])
    expect standing(tab) == plain.without(number).standing()
    expect_report(tab, plain, number)
    tab.click("Undo")
  }
}

test "the end of the story finds new causes too" {
  tab = open_tab("/?story=goose")
  tab.hover(tuft(8))
  expect effects(tab) == ["Falls alone", "17 will lean on 16"]
  tab.hover(tuft(18))
  expect effects(tab)
    == ["Falls alone", "19 will lean on 14", "20 will lean on 16", "Turns it into a courtship"]
}

test "a preview lists its tuft's causes in order, and marks none of them" {
  tab = open_tab("/?story=goose&cuts=2-7")
  tab.hover(tuft(10))
  expect causes(tab) == ["2 gone", "5 in use", "7 gone", "9 spare", "8 spare"]
  expect marked(tab) == [10, 11]
  tab.hover(tuft(1))
  expect tab.texts(css(".causes")) == ["An opening, which needs no cause"]
}

// A click with no pointer or focus before it, as a finger's tap arrives.
fn touch(tab: BrowserTab, number: Int) { tab.fire_event(tuft(number), "click") }

test "a preview doesn't outlive the haircut that it was for" {
  change = each("Undo", "Start over", "Miss Adeyemi", "Show the owner")
  tab = open_tab("/?story=goose&cuts=2-3-4-6")
  touch(tab, 15)
  expect marked(tab).has(15)
  glance()
  tab.click(change)
  if change == "Show the owner" { tab.click("Keep clipping") }
  expect marked(tab) == [] and tab.count(css(".scissors, .quoted, .shifts")) == 0

  // The next tap has to show a fresh preview, and cut nothing.
  before = standing(tab)
  touch(tab, 15)
  expect standing(tab) == before and marked(tab).has(15)
}

test "Undo by the keyboard closes the scissors, though the pointer hasn't moved" {
  tab = open_tab("/?story=goose&cuts=1")
  tab.hover(tuft(5))
  expect marked(tab) == [5]
  tab.press("ctrl+z")
  expect standing(tab).size == 20 and marked(tab) == []
}
