// What the owner decides that she meant, once the tale is short enough to hear back.
import ./customer { Customer, tail }
import ./prose { Prose }
import ./slant { Slant }
import ./tale { Sentence, point_of, tell }
import ./trim { Trim }

// The most tufts that a finished tale may have.
pub const short_tale = 8

pub fn is_short(trim: Trim) -> Bool {
  claim result == (trim.remaining().size <= 8)

  trim.remaining().size <= short_tale
}

pub data Verdict {
  point: Slant,
  title: Prose,
  opinion: List<Prose>,
  // A rosette is for a short tale that still gets to its punchline.
  wins_rosette: Bool,
}

pub fn Verdict.new(customer: Customer, trim: Trim) -> Verdict {
  spec has_moral = customer.morals.any(it => it.slant == point_of(tell(trim)))
  claim result.wins_rosette == (has_moral and is_short(trim) and trim.has(tail))
  claim result.point == if has_moral { point_of(tell(trim)) } else { :chatter }

  // She gives the title and the opinion that were written for this point, and not another's.
  claim if has_moral {
    any moral in customer.morals {
      moral.slant == result.point
        and moral.title == result.title
        and result.opinion.first() == moral.opinion
    }
  }

  sentences = tell(trim)
  point = point_of(sentences)
  moral = customer.moral(point) else return pointless(sentences)
  var opinion: List<Prose> = [moral.opinion]
  if undertone(sentences, point) is some(slant) {
    opinion.push("I did hear {slant.label} in there too, but we needn't go into that.")
  }

  if not trim.has(tail) {
    opinion.push("It does stop rather than end. I never told you why he needs the haircut.")
  }

  Verdict { point, title: moral.title, opinion, wins_rosette: is_short(trim) and trim.has(tail) }
}

fn pointless(sentences: [Sentence]) -> Verdict {
  if sentences.is_empty() {
    Verdict {
      point: :chatter,
      title: "A Minute's Silence",
      opinion: [
        "Apparently I had nothing to say. It's very restful. Is this what other people do?",
      ],
      wins_rosette: false,
    }
  } else {
    Verdict {
      point: :chatter,
      title: "Local Conditions",
      opinion: [
        "Then nothing happened at all, and I was just being sociable. It's the best I've ever told it.",
      ],
      wins_rosette: false,
    }
  }
}

// The commonest slant besides the point. The first to be heard wins a tie.
fn undertone(sentences: [Sentence], point: Slant) -> Slant? {
  others =
    sentences.map(it => it.wording.slant).filter(slant => slant != point and slant != :chatter)
  others.min_by(slant => -others.count(other => other == slant))
}
