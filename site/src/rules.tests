// The brief's three rules, read back from the page after any cuts to any story, with any order
// or none.
import test_tabs { css, open_tab }
import ./appointments { Guest, TuftNumber, address_of }
import ./customers
import ./groomer { clip, marked, numbers_in, standing, tuft }
import ./plain_story { count_linking_words }
import ./story { Story }

with test_tabs

// No order has the number 0, which stands for taking none.
type OrderNumber = Int where 0 <= it <= 3

// Whether a line's first words are justified by the lines above it.
fn is_explained(story: Story, number: Int, above: [Int], words: Str) -> Bool {
  causes = story.incidents[number - 1].causes
  if causes.is_empty() { return count_linking_words(words) == 0 }
  if words.starts_with("So ") or words.starts_with("And so ") {
    return causes.has(above[above.size - 1] - 1)
  }

  causes.any(
    cause => above.has(cause + 1) and words.contains("ecause {story.incidents[cause].gist}, ")
  )
}

test "every line is an opening or names a cause above it, and nothing else says because or so" (
  guest: Guest,
  order: OrderNumber,
  cuts: List<TuftNumber>,
) {
  set_time_limit(120s)
  story = customers.all()[guest].story
  tab = open_tab(address_of(guest, order, cuts))
  numbers = numbers_in(tab, ".ramble .puff")
  for place, words in tab.texts(css(".ramble .words")) {
    expect is_explained(story, numbers[place], numbers[..place], words)
  }

  links = numbers.count(number => not story.incidents[number - 1].is_opening())
  expect count_linking_words(tab.texts(css("body"))[0]) == links
  if numbers.size <= 8 {
    tab.click("Show the owner")
    expect count_linking_words(tab.texts(css("body"))[0]) == links
  }
}

test "what falls is exactly what was marked" (
  guest: Guest,
  order: OrderNumber,
  cuts: List<TuftNumber>,
  pick: u8,
) {
  set_time_limit(120s)
  tab = open_tab(address_of(guest, order, cuts))
  before = standing(tab)
  if before.is_empty() { return }
  number = before[Int(pick) % before.size]
  tab.hover(tuft(number))
  doomed = marked(tab)
  expect doomed.has(number) and numbers_in(tab, ".line-of-story.doomed .puff") == doomed
  clip(tab, [number])
  expect standing(tab) == before.filter(it => not doomed.has(it))
  expect numbers_in(tab, ".ramble .puff") == standing(tab)
}

test "no run of clicks, keys and reloads breaks the page" {
  set_time_limit(120s)
  tab = open_tab(each("/", "/?story=goose&cuts=2-3-4-6", "/?story=ferry&cuts=1-3-4-6&finished=yes"))
  tab.run_random_steps(60)
}
