import ./plain_story { count_word }
import ./prose { has_linking_word }
import ./samples {
  Position, basket, cat_story, debt, ladder, splinter, storm, stuck, tangled_story,
}

fn cat_tale(cuts: [Int]) -> List<Sentence> {
  var trim = Trim(cat_story())
  for at in cuts { trim.clip(at) }

  tell(trim)
}

test "so follows its cause directly, and because recalls it" {
  expect cat_tale([]).map(it => it.text()) == [
    "there was a storm.",
    "So a cat got stuck.",
    "I owed money.",
    "Now, because the cat was stuck, I raced up a ladder.",
    "So I got a splinter.",
    "Because I was up a ladder, I saved the cat.",
  ]
}

test "because becomes so when the sentences between are clipped" {
  expect cat_tale([debt, splinter]).map(it => it.lead()) == ["", "So ", "And so ", "So "]
}

test "each joining phrase says its own word once, and not the other" {
  expect so_phrases.all(it => count_word(it, "so") == 1 and count_word(it, "because") == 0)
  expect because_phrases.all(it => count_word(it, "because") == 1 and count_word(it, "so") == 0)
  expect because_phrases.all(it => it.lower_ascii().ends_with("because"))
}

test "a new cause turns a rescue into a theft" {
  expect point_of(cat_tale([])) == :rescue
  expect point_of(cat_tale([stuck])) == :theft
  expect cat_tale([stuck, splinter]).map(it => it.text()) == [
    "there was a storm.",
    "I owed money.",
    "And so I crept up a ladder.",
    "So I bagged the cat.",
  ]
}

test "small talk at the end doesn't change the point, and by itself has none" {
  expect point_of(cat_tale([basket])) == :rescue
  expect point_of(cat_tale([stuck, ladder])) == :chatter
  expect point_of(cat_tale([storm, debt])) == :chatter
}

test "a sentence has a linking word just when its incident leans on another" (
  shape: List<List<Position>>,
  cuts: List<Position>,
) {
  var trim = Trim(tangled_story(shape))
  for at in cuts { trim.clip(at) }

  for sentence in tell(trim) {
    expect has_linking_word(sentence.text()) == (trim.cause_of(sentence.at) is not none)
  }
}

test "a fallen incident keeps the slant that it had last" {
  var trim = Trim(cat_story())
  trim.clip(stuck)
  trim.clip(ladder)
  expect last_slants(trim) == [:chatter, :rescue, :chatter, :theft, :chatter, :theft]
}
