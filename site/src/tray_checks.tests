// Helpers that compare a preview, or the report of a cut, with the plain account of that cut.
import test_tabs { BrowserTab, css }
import ./arrow_paths { has_arrows }
import ./groomer { causes, effects, marked, numbers_in }
import ./plain_story { PlainStory }

fn listed(numbers: [Int]) -> Text {
  (most, last) = numbers.map(it => " {it}").join(",").cut_last(',')
  if last is some(number) { "{most.trim()} and{number}" } else { most.trim() }
}

pub fn expect_preview(tab: BrowserTab, plain: PlainStory, number: Int) {
  losses = plain.losses(number)
  expect marked(tab) == losses and numbers_in(tab, ".line-of-story.doomed .puff") == losses
  expect numbers_in(tab, ".quoted .puff") == [number]
  expect has_arrows(tab, "shifts", plain.new_causes(number))

  var said: List<Text> = ["Falls alone"]
  if losses.size > 1 { said = ["Takes {listed(losses[1..])} with it"] }
  if losses.has(20) { said.push("Loses the punchline") }
  for (cause, leaner) in plain.new_causes(number) { said.push("{leaner} will lean on {cause}") }
  point = plain.without(number).point()
  if point != plain.point() { said.push("Turns it into {point.label}") }
  expect effects(tab) == said
  expect_causes(tab, plain, number)
}

fn expect_causes(tab: BrowserTab, plain: PlainStory, number: Int) {
  left = plain.standing()
  var said = List<Text>(), role = "in use"
  for cause in plain.causes(number) {
    said.push(
      if left.has(cause) { "{cause} {replace(edit role, "spare")}" } else { "{cause} gone" }
    )
  }

  expect causes(tab) == said
  expect tab.has_text(css(".tray"), "needs no cause") == said.is_empty()
}

// `plain` is the story as it was before the cut.
pub fn expect_report(tab: BrowserTab, plain: PlainStory, number: Int) {
  expect tab.texts(css(".tray-title")) == ["Snip! Down went {listed(plain.losses(number))}."]
  new_causes = plain.new_causes(number)
  expect numbers_in(tab, ".shifted .puff") == new_causes.map(it => it.1)

  var said = new_causes.map(((cause, leaner)) => "{leaner} now leans on {cause}")
  point = plain.without(number).point()
  said.push(
    if point == plain.point() {
      "It's still {point.label}"
    } else {
      "It has turned into {point.label}"
    }
  )
  expect effects(tab) == said
}
