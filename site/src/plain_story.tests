// A slow, plain account of a haircut, written from the brief and the README. It reads a story's
// data and calls none of the page's rules, so that one slip can't change both. Tufts go by the
// numbers that they wear, from 1.
import ./slant { Slant }
import ./story { Story, Wording }

pub data PlainStory { story: Story, clipped: List<Int> = [] }

pub fn PlainStory.without(self, number: Int) -> PlainStory {
  PlainStory { ..self, clipped: @clipped + [number] }
}

pub fn PlainStory.causes(self, number: Int) -> List<Int> {
  @story.incidents[number - 1].causes.map(at => at + 1)
}

// Takes away one unexplained incident after another, until there are none.
pub fn PlainStory.standing(self) -> List<Int> {
  var left = List.filled_by(@story.incidents.size, at => at + 1).filter(it => not @clipped.has(it))
  while left.find_where(it => @is_unexplained(it, left)) is some(place) { left.remove(place) }

  left
}

fn PlainStory.is_unexplained(self, number: Int, left: [Int]) -> Bool {
  causes = @causes(number)
  causes.size > 0 and not causes.any(cause => left.has(cause))
}

pub data PlainLine { number: Int, cause: Int?, wording: Wording }

pub fn PlainStory.lines(self) -> List<PlainLine> {
  left = @standing()
  left.map(number => PlainLine {
    number,
    cause: @cause(number, left),
    wording: @wording(number, left),
  })
}

fn PlainStory.cause(self, number: Int, left: [Int]) -> Int? {
  @causes(number).first_where(cause => left.has(cause))
}

fn PlainStory.wording(self, number: Int, left: [Int]) -> Wording {
  wordings = @story.incidents[number - 1].wordings
  cause = @cause(number, left) else return wordings[0]
  slant = @wording(cause, left).slant
  wordings.first_where(it => it.slant == slant) else wordings[0]
}

pub fn PlainStory.point(self) -> Slant {
  @lines().map(it => it.wording.slant).filter(it => it != :chatter).last() else :chatter
}

// The tufts that are there before this cut and not after it.
pub fn PlainStory.losses(self, number: Int) -> List<Int> {
  left = @without(number).standing()
  @standing().filter(it => not left.has(it))
}

// Each new cause that this cut brings in, and the tuft that leans on it.
pub fn PlainStory.new_causes(self, number: Int) -> List<(Int, Int)> {
  before = @lines()
  @without(number).lines().filter_map(line => {
    cause = try line.cause
    is_old = before.any(it => it.number == line.number and it.cause == cause)
    if is_old { none } else { (cause, line.number) }
  })
}

pub fn count_word(text: Str, word: Str) -> Int {
  letters = text.lower_ascii().bytes.map(byte => if byte is 'a'..='z' { byte } else { ' ' })
  letters.words().list().count(it => it == word.bytes)
}

pub fn count_linking_words(text: Str) -> Int {
  count_word(text, "so") + count_word(text, "because")
}
