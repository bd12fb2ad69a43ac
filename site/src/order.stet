// What a customer can ask for, and whether a haircut gives it to her.
import ./customer { tail }
import ./haircut { Haircut, haircut_of }
import ./prose { Prose }
import ./slant { Slant }
import ./tale { point_of, tell }
import ./trim { Lean, Trim }
import ./verdict { is_short }

pub data Order {
  // Each customer numbers her own, from 1.
  key number: Int,
  ending: Slant,
  blame: Lean,
  haircut: Haircut,
  snips: Int,
  // What she says when it's taken, and when she's shown it filled.
  request: Prose,
  praise: Prose,
}

// An order's author goes by the numbers that the tufts wear.
pub fn leaning(number: Int, cause: Int) -> Lean { Lean { at: number - 1, cause: cause - 1 } }

pub type Condition = ending | blame | haircut | snips | length | tail

pub fn Order.meets(self, condition: Condition, trim: Trim) -> Bool {
  match condition {
    :ending => point_of(tell(trim)) == @ending
    :blame => trim.cause_of(@blame.at) == @blame.cause
    :haircut => haircut_of(trim.remaining()) == @haircut
    :snips => trim.cuts.size <= @snips
    :length => is_short(trim)
    :tail => trim.has(tail)
  }
}

pub fn Order.is_filled(self, trim: Trim) -> Bool {
  claim result
    == (point_of(tell(trim)) == @ending
      and trim.has(@blame.at)
      and trim.cause_of(@blame.at) == @blame.cause
      and haircut_of(trim.remaining()) == @haircut
      and trim.cuts.size <= @snips
      and trim.remaining().size <= 8
      and trim.has(19))
  claim never panics

  for condition in Condition.all {
    if not @meets(condition, trim) { return false }
  }

  true
}

pub fn Order.missed(self, trim: Trim) -> List<Condition> {
  claim every condition: Condition { result.has(condition) == not @meets(condition, trim) }
  claim result.is_empty() == @is_filled(trim)

  Condition.all.filter(condition => not @meets(condition, trim))
}

// What she says about the order when she's shown the dog.
pub fn Order.reply(self, trim: Trim) -> List<Prose> {
  claim if @is_filled(trim) { result == [@praise] } else { result.size == @missed(trim).size }

  if @is_filled(trim) { return [@praise] }
  @missed(trim).map(condition => @complaint(condition, trim))
}

fn Order.complaint(self, condition: Condition, trim: Trim) -> Prose {
  match condition {
    :ending => "The ending was to be {@ending.label}."
    :blame => "I wanted the blame for {@blame.at + 1} laid on {@blame.cause + 1}."
    :haircut => "The haircut I asked for was {@haircut.title}."
    :snips => "I counted {trim.cuts.size} snips, and I'm only paying for {@snips}."
    :length => "There are far too many tufts on him."
    :tail => "You've had the tip of his tail off."
  }
}
