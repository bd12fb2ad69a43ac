// A slow, plain account of the orders: their terms, and README.md's rules for medals and hints.
// Like plain_story.tests, it calls none of the page's rules, and tufts go by the numbers that they
// wear.
import ./plain_story { PlainStory }

pub data PlainOrder { ending: Text, blamed: Int, cause: Int, haircut: Text, snips: Int }

fn row(ending: Str, blamed: Int, cause: Int, haircut: Str, snips: Int) -> PlainOrder {
  PlainOrder { ending, blamed, cause, haircut, snips }
}

// Each customer's three, in the order of the appointments.
pub const plain_orders: List<List<PlainOrder>> = [
  [
    row("a theft", 5, 4, "Footstool", 10),
    row("a haunting", 8, 6, "Bedsocks", 7),
    row("a courtship", 7, 3, "Feather Duster", 7),
  ],
  [
    row("a miracle", 8, 2, "Bedsocks", 9),
    row("a swindle", 17, 7, "Bankrupt Lion", 7),
    row("an experiment", 9, 3, "Dandelion", 6),
  ],
  [
    row("a mutiny", 9, 6, "Footstool", 8),
    row("a spy story", 13, 7, "Dandelion", 9),
    row("a racket", 8, 3, "Bedsocks", 5),
  ],
]

const parts: List<(Text, List<Int>)> = [
  ("Dandelion", [1, 2, 3]),
  ("Bankrupt Lion", [4, 5, 6, 7]),
  ("Footstool", [10, 11, 12, 13, 14, 15, 16]),
  ("Bedsocks", [8, 9, 17, 18]),
  ("Feather Duster", [19, 20]),
]

pub fn PlainOrder.counted(self) -> List<Int> {
  parts.first_where(it => it.0 == @haircut)?.1 else panic("no part makes {@haircut}")
}

pub fn PlainOrder.missed(self, dog: PlainStory) -> List<Text> {
  left = dog.standing()
  lead = @counted().count(it => left.has(it))
  rivals = parts.filter(it => it.0 != @haircut).map(part => part.1.count(it => left.has(it)))

  var missed = List<Text>()
  if dog.point().label != @ending { missed.push("ending") }
  if not dog.lines().any(it => it.number == @blamed and it.cause == @cause) { missed.push("blame") }
  if rivals.any(it => it >= lead) { missed.push("haircut") }
  if dog.clipped.size > @snips { missed.push("snips") }
  if left.size > 8 { missed.push("length") }
  if not left.has(20) { missed.push("tail") }
  missed
}

// Tries every cut in every order, which is only bearable with a few snips left.
fn PlainOrder.can_be_filled(self, dog: PlainStory) -> Bool {
  if dog.clipped.size > @snips { return false }
  left = dog.standing()
  (left.size <= 8 and @missed(dog).is_empty()) or left.any(it => @can_be_filled(dog.without(it)))
}

pub fn PlainOrder.hint(self, dog: PlainStory) -> Text {
  if @missed(dog).is_empty() { return "show" }
  if dog.standing().first_where(it => @can_be_filled(dog.without(it))) is some(number) {
    return "clip {number}"
  }

  var earlier = copy dog
  while not @can_be_filled(earlier) { _ = earlier.clipped.pop() else panic("it can't be filled") }

  "undo {dog.clipped.size - earlier.clipped.size}"
}
