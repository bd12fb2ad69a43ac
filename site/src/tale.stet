// Puts what's left of a story into sentences, and works out what its point has become.
import ./prose { Prose }
import ./slant { Slant }
import ./story { Wording }
import ./trim { Trim }

// How a sentence is joined to the story. "So" points at the sentence just before it, and "because"
// reaches further back by recalling its cause.
pub type Link = unlinked | so | because(cause: Int, gist: Prose)

pub data Sentence { key at: Int, link: Link, wording: Wording }

// Whether the link of the sentence at `place` names what its incident really leans on.
spec fn is_honest(trim: Trim, tale: [Sentence], place: Int) -> Bool {
  at = tale[place].at
  match tale[place].link {
    :unlinked => trim.story.incidents[at].is_opening()
    :so => place > 0 and trim.cause_of(at) == tale[place - 1].at
    :because(cause, gist) => trim.cause_of(at) == cause and gist == trim.story.incidents[cause].gist
  }
}

// An opening is told the first way, and any other incident in the light of what it leans on.
spec fn follows_its_cause(trim: Trim, tale: [Sentence], place: Int) -> Bool {
  incident = trim.story.incidents[tale[place].at]
  cause = trim.cause_of(tale[place].at) else return tale[place].wording == incident.wordings[0]
  any earlier in 0..place {
    tale[earlier].at == cause
      and tale[place].wording == incident.wording_after(tale[earlier].wording.slant)
  }
}

pub fn tell(trim: Trim) -> List<Sentence> {
  claim result.map(it => it.at) == trim.remaining()
  claim every place in 0..result.size { is_honest(trim, result, place) }
  claim every it in result { trim.story.incidents[it.at].wordings.has(it.wording) }
  claim every place in 0..result.size { follows_its_cause(trim, result, place) }
  claim never panics

  var tale = List<Sentence>()
  remaining = trim.remaining()
  for place, at in remaining {
    invariant tale.map(it => it.at) == remaining[..place]

    // A cause stands and comes earlier, which means that it has been told already.
    proof if trim.cause_of(at) is some(cause) and remaining.find(cause) is some(earlier) {
      prove earlier < place and tale[earlier].at == cause
    }

    tale.push(next_sentence(trim, tale, at))
  }

  tale
}

fn next_sentence(trim: Trim, told: [Sentence], at: Int) -> Sentence {
  incident = trim.story.incidents[at]
  cause = trim.cause_of(at)
    else return Sentence { at, link: :unlinked, wording: incident.wordings[0] }
  link: Link = if told.last()?.at == cause {
    :so
  } else {
    :because(cause, trim.story.incidents[cause].gist)
  }

  slant = slant_at(told, cause) else panic("a cause is told before what it explains")
  Sentence { at, link, wording: incident.wording_after(slant) }
}

pub fn sentence_at(tale: [Sentence], at: Int) -> Sentence? { tale.first_where(it => it.at == at) }

pub fn slant_at(tale: [Sentence], at: Int) -> Slant? { sentence_at(tale, at)?.wording.slant }

// The words that join a sentence on. They vary with the incident, as a talker's would.
pub fn Sentence.lead(self) -> Text {
  claim match @link {
    :unlinked => result == ""
    :so => any phrase in so_phrases { result == "{phrase} " }
    :because(_, gist) => any phrase in because_phrases { result == "{phrase} {gist}, " }
  }

  match @link {
    :unlinked => ""
    :so => "{so_phrases[@at % so_phrases.size]} "
    :because(_, gist) => "{because_phrases[@at % because_phrases.size]} {gist}, "
  }
}

const so_phrases: List<Text> = ["So", "So", "So naturally", "And so", "So", "So", "So of course"]

const because_phrases: List<Text> = [
  "Because", "And because", "Because", "Now, because", "Well, because",
]

pub fn Sentence.text(self) -> Text { "{@lead()}{@wording.words}." }

// The tail wags the dog: a tale's point is the slant of the last thing in it that isn't small talk.
pub fn point_of(tale: [Sentence]) -> Slant {
  claim (result == :chatter) == tale.all(it => it.wording.slant == :chatter)
  claim if result != :chatter {
    any place in 0..tale.size {
      tale[place].wording.slant == result
        and tale[place + 1..].all(it => it.wording.slant == :chatter)
    }
  }

  climax_of(tale)?.wording.slant else :chatter
}

pub fn climax_of(tale: [Sentence]) -> Sentence? {
  tale.last_where(it => it.wording.slant != :chatter)
}

// Each incident's slant, or for one that's gone, the slant that it had when it fell.
pub fn last_slants(trim: Trim) -> List<Slant> {
  // A tuft is dyed for the slant that its line is told in.
  claim result.size == trim.story.size()
  claim every sentence in tell(trim) { result[sentence.at] == sentence.wording.slant }

  var slants = List.filled(trim.story.size(), Slant.chatter), replay = Trim(trim.story)
  for cut in trim.cuts {
    note_slants(edit slants, replay)
    replay.clip(cut)
  }

  note_slants(edit slants, trim)
  slants
}

fn note_slants(edit slants: List<Slant>, trim: Trim) {
  claim slants.size == old slants.size
  claim every sentence in tell(trim) { slants[sentence.at] == sentence.wording.slant }

  for sentence in tell(trim) { slants[sentence.at] = sentence.wording.slant }
}
