import ./customer { tail }
import ./slant { Slant }
import ./story { Story, Wording }
import ./tale { point_of, tell }
import ./trim { Trim }
import ./verdict { Verdict }

fn any_customer() -> Customer { all()[each(0..all().size)] }

test "most incidents have several possible causes" {
  incidents = any_customer().story.incidents
  expect incidents.count(it => it.causes.size > 1) * 2 > incidents.size
}

// The proofs take any incident with no causes for an opening. These are the ones that read as such.
test "only the scene-setting incidents go without a cause" {
  openings = all().map(customer => {
    numbers = List.filled_by(customer.story.size(), at => at + 1)
    numbers.filter(number => customer.story.incidents[number - 1].causes.is_empty())
  })

  expect openings == [[1, 3, 4, 6], [1, 2, 4, 6], [1, 3, 4, 6]]
}

test "each slant in a story has a moral, a punchline and a dye of its own" {
  customer = any_customer()
  slants = customer.morals.map(it => it.slant)
  expect customer.story.incidents[tail].wordings.map(it => it.slant) == slants
  expect Set.of(slants.map(it => it.dye)).size == slants.size
  for incident in customer.story.incidents {
    expect incident.wordings.all(it => it.slant == :chatter or slants.has(it.slant))
  }
}

// The wordings that an incident could get from any of its causes.
fn possible_wordings(story: Story, at: Int) -> List<Wording> {
  incident = story.incidents[at]
  if incident.is_opening() { return [incident.wordings[0]] }
  inherited = incident.causes.flat_map(cause => possible_wordings(story, cause))
  incident.wordings.filter(it => inherited.any(from => incident.wording_after(from.slant) == it))
}

test "no wording is written for a slant that can't reach it" {
  story = any_customer().story
  for at, incident in story.incidents { expect possible_wordings(story, at) == incident.wordings }
}

expect Set.of(all().flat_map(it => it.morals.map(moral => moral.slant))).size == 15

// A way to win each rosette. Tufts are numbered from 1.
table winning_cuts(slant: Slant) -> List<Int> {
  :chatter    => []
  :rescue     => [3, 4, 6, 10, 12, 15]
  :theft      => [3, 4, 6, 10, 14, 15, 16]
  :courtship  => [2, 3, 4, 6]
  :feud       => [1, 3, 4, 8, 10, 16]
  :haunting   => [1, 3, 4, 9, 10, 12]
  :accident   => [2, 4, 6, 9, 11, 15, 18]
  :attack     => [1, 2, 7, 8, 9, 15, 18]
  :swindle    => [1, 2, 4, 8, 10]
  :miracle    => [1, 2, 4, 7, 10, 12]
  :experiment => [2, 4, 6, 10]
  :holiday    => [3, 4, 5, 6, 7, 9, 11, 15, 19]
  :escape     => [1, 4, 8, 9, 10]
  :smuggling  => [1, 3, 4, 9, 10]
  :espionage  => [1, 3, 6, 10, 12]
  :mutiny     => [1, 3, 4, 8, 10, 12]
}

test "every rosette can be won" {
  customer = any_customer()
  for moral in customer.morals {
    var trim = Trim(customer.story)
    for number in winning_cuts(moral.slant) { trim.clip(number - 1) }
    verdict = Verdict(customer, trim)
    expect verdict.point == moral.slant and verdict.wins_rosette
  }
}

test "the goose's rescue becomes a theft, and then a courtship" {
  var trim = Trim(goose.mrs_pargeter().story)
  expect point_of(tell(trim)) == Slant.rescue
  trim.clip(0)
  expect point_of(tell(trim)) == Slant.theft
  trim.clip(4)
  expect point_of(tell(trim)) == Slant.courtship
}
