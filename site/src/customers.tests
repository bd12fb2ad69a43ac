import ./customer { tail }
import ./slant { Slant }
import ./story { Story, Wording }
import ./tale { point_of, tell }
import ./trim { Trim }

fn any_customer() -> Customer { all()[each(0..all().size)] }

test "most incidents have several possible causes" {
  incidents = any_customer().story.incidents
  expect incidents.count(it => it.causes.size > 1) * 2 > incidents.size
}

test "each slant in a story has a moral, a punchline and a dye of its own" {
  customer = any_customer()
  slants = customer.morals.map(it => it.slant)
  expect customer.story.incidents[tail].wordings.map(it => it.slant) == slants
  expect Set.of(slants.map(it => it.dye)).size == slants.size
  for incident in customer.story.incidents {
    expect incident.wordings.all(it => it.slant == :chatter or slants.has(it.slant))
  }
}

// The wordings that an incident could get from any of its causes.
fn possible_wordings(story: Story, at: Int) -> List<Wording> {
  incident = story.incidents[at]
  if incident.is_opening() { return [incident.wordings[0]] }
  inherited = incident.causes.flat_map(cause => possible_wordings(story, cause))
  incident.wordings.filter(it => inherited.any(from => incident.wording_after(from.slant) == it))
}

test "no wording is written for a slant that can't reach it" {
  story = any_customer().story
  for at, incident in story.incidents { expect possible_wordings(story, at) == incident.wordings }
}

test "the goose's rescue becomes a theft, and then a courtship" {
  var trim = Trim(goose.mrs_pargeter().story)
  expect point_of(tell(trim)) == Slant.rescue
  trim.clip(0)
  expect point_of(tell(trim)) == Slant.theft
  trim.clip(4)
  expect point_of(tell(trim)) == Slant.courtship
}
