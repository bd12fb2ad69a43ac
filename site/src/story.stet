// An anecdote as it's written down, with every cause that each incident could have.
import ./prose { Prose }
import ./slant { Slant }

// One way to tell an incident.
pub data Wording { slant: Slant, words: Prose }

pub data Incident {
  // The bare fact, as it's recalled after "because". It's true however the incident is told.
  gist: Prose,
  // The positions of the incidents that could explain this one, with the owner's favorite first.
  causes: List<Int>,
  wordings: List<Wording> where it.size > 0,
}

pub fn Incident.is_opening(self) -> Bool {
  claim result == (@causes.size == 0)

  @causes.is_empty()
}

// An incident takes on the slant of its cause if it can be told that way. Otherwise it turns the
// story toward its own first slant.
pub fn Incident.wording_after(self, slant: Slant) -> Wording {
  claim @wordings.has(result)
  claim if @wordings.any(it => it.slant == slant) {
    result.slant == slant
  } else {
    result == @wordings[0]
  }

  @wordings.first_where(it => it.slant == slant) else @wordings[0]
}

pub type Story { pub readonly incidents: List<Incident> }
  // Nothing is explained by itself, or by something that hasn't happened yet.
  claim every at, incident in @incidents {
    every cause in incident.causes { 0 <= cause < at }
  }

// An incident as an author writes it, with names in place of positions.
pub data Draft {
  name: Text,
  gist: Prose,
  // This has no default, or an incident whose causes were forgotten would pass for an opening.
  causes: List<Text>,
  wordings: List<Wording> where it.size > 0,
}

pub type Flaw = repeated_name(Text) | cause_not_earlier(Text)

spec fn is_as_written(incident: Incident, draft: Draft, drafts: [Draft]) -> Bool {
  incident.gist == draft.gist
    and incident.wordings == draft.wordings
    and incident.causes.size == draft.causes.size
    and every rank, cause in incident.causes {
      0 <= cause < drafts.size and drafts[cause].name == draft.causes[rank]
    }
}

pub fn Story.new(drafts: [Draft]) -> Story {
  // The story is the one that was written, with the same causes in the same order.
  claim if succeeds {
    result.incidents.size == drafts.size
      and every at, draft in drafts { is_as_written(result.incidents[at], draft, drafts) }
  }

  var incidents = List<Incident>()
  for at, draft in drafts {
    earlier = drafts[..at]
    if earlier.any(it => it.name == draft.name) { fail Flaw.repeated_name(draft.name) }
    causes = positions(draft.causes, earlier)
    incidents.push(Incident { gist: draft.gist, causes, wordings: draft.wordings })
  }

  Story { incidents }
}

fn positions(names: [Text], earlier: [Draft]) -> List<Int> {
  var found = List<Int>()
  for name in names {
    found.push(earlier.find_where(it => it.name == name) else fail Flaw.cause_not_earlier(name))
  }

  found
}

pub fn Story.size(self) -> Size { @incidents.size }

pub fn told(slant: Slant, words: Prose) -> Wording { Wording { slant, words } }

// An opening circumstance needs no cause, and means nothing yet.
pub fn opening(name: Str, gist: Prose, words: Prose) -> Draft {
  Draft { name, gist, causes: [], wordings: [told(:chatter, words)] }
}
