import ./plain_story { count_linking_words }

test "spaces are dropped at the ends, and a run of any kind becomes one" {
  typed = each(
    "Maud Moves Out",
    "  Maud   Moves Out ",
    "\tMaud\r\nMoves\u{2028}Out\n",
    "\u{feff}Maud\u{a0} Moves\u{3000}Out\u{a0}",
  )

  expect read_title(typed) == "Maud Moves Out"
}

test "a title with nothing to see is blank" {
  typed = each("", " ", " ".repeat(50), "\u{3000}\n", "\u{200b} \u{200d}")
  expect read_title(typed) is none
}

test "a title may have 40 code points once it's tidy, however many bytes they take" {
  letter = each("W", "é", "鵝", "🐩")
  expect read_title("  {letter.repeat(40)}  ") == letter.repeat(40)
  expect read_title("{letter.repeat(38)}     {letter}") == "{letter.repeat(38)} {letter}"
  expect read_title(letter.repeat(41)) fails Flaw.too_long(41)
}

test "an accent that's typed apart from its letter counts, and stays apart" {
  expect read_title("e\u{301}".repeat(20)) == "e\u{301}".repeat(20)
  expect read_title("e\u{301}".repeat(21)) fails Flaw.too_long(42)
}

test "any alphabet is kept as it was typed, with its joiners" {
  typed = each("Гусь и майор", "第一任妻子", "می\u{200c}خواهم", "האווז!", "👩\u{200d}🦳")
  expect read_title(typed) == typed
}

test "a mark of direction is refused, even in a title that's written right to left" {
  expect read_title("האווז\u{200f}!") fails Flaw.hidden_character
}

test "a control character is refused" {
  control = each("\u{0}", "\u{8}", "\u{1b}", "\u{7f}", "\u{9f}", "\u{202e}")
  expect read_title("Maud {control}os") fails Flaw.hidden_character
}

fn chars_with(property: Str) -> List<Char> {
  ranges = unicode.property_ranges(property) else panic("Unicode has no {property}")
  var chars = List<Char>()
  for range in ranges.chunks(2) {
    for code in range[0]..=range[1] { chars.push(Char(u32(code))) }
  }

  chars
}

// The Hangul fillers are the only letters that are invisible.
test "of all that's invisible, just what sets a direction and the Hangul fillers are refused" {
  directing = chars_with("Bidi_Control")
  for char in chars_with("Default_Ignorable_Code_Point") {
    expect read_title("{char}") is none and read_title(" {char} {char}") is none
    for typed in ["{char}Maud", "Ma{char}ud", "Maud {char}"] {
      if directing.has(char) or unicode.is_letter(char) {
        expect read_title(typed) fails Flaw.hidden_character
      } else {
        expect read_title(typed) is not none
      }
    }
  }
}

test "a linking word is refused, whatever is beside it or hidden in it" {
  word = each(
    "so",
    "SO",
    "Because",
    "“so,”",
    "so-called",
    "so2",
    "很so",
    "so×",
    "s\u{200b}o",
    "so\u{fe0f}",
    "s\u{1bca0}o",
    "And\u{1bca0}so",
  )
  expect read_title(word) fails Flaw.linking_word(1)
  expect read_title(" Maud  Left {word} Soon") fails Flaw.linking_word(3)
}

test "a longer word may have the same letters, in any language" {
  typed = each(
    "Also Some Soup",
    "S O",
    "Soñar",
    "Soße",
    "Sołtys",
    "Preguiçoso",
    "Façso",
    "So\u{301}",
    "Soạn",
  )
  expect read_title(typed) == typed
}

test "no reason says a linking word" (flaw: Flaw) { expect count_linking_words(flaw.reason()) == 0 }

table Piece | text: Str    | size: Int {
  space     | " "          | 1
  s         | "S"          | 1
  o         | "o"          | 1
  cause     | "because"    | 7
  dash      | "—"          | 1
  poodle    | "🐩"         | 1
  long      | "Pargeter's" | 10
}

test "a title is what a plain account makes of its pieces" (pieces: List<Piece>) {
  var kept = List<Piece>()
  for piece in pieces {
    if piece != :space or (not kept.is_empty() and kept.last() != :space) { kept.push(piece) }
  }

  if kept.last() == :space { _ = kept.pop() }
  typed = pieces.map(it => it.text).join("")
  expected = kept.map(it => it.text).join("")
  if kept.is_empty() {
    expect read_title(typed) is none
  } else if kept.sum(it => it.size) > 40 {
    expect read_title(typed) fails Flaw.too_long(_)
  } else if count_linking_words(expected) > 0 {
    expect read_title(typed) fails Flaw.linking_word(_)
  } else {
    expect read_title(typed) == expected
  }
}

test "a title that's accepted reads back as itself" (typed: Text) {
  title = (read_title(typed) catch _ { return }) else return
  expect read_title(title) == title
}
