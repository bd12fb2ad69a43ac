// The title that a reader gives a finished tale, whether it's typed or comes in an address.
import unicode
import ./prose { has_linking_word }

pub const longest_title = 40

// A title is tidy already, so reading it back from an address can't change it.
pub type Title = Text where it == tidy(it) and not looks_blank(it) and flaw_in(it) is none

// A linking word goes by its place in the title, from 1, since the page may not quote it.
pub type Flaw = too_long(size: Int) | hidden_character | linking_word(place: Int)

// A blank title is none, and one that can't be used fails with its Flaw.
pub fn read_title(typed: Str) -> Title? {
  claim if succeeds and result is some(title) { title == tidy(typed) and title.char_count() <= 40 }
  claim (succeeds and result is none) == looks_blank(tidy(typed))

  // A title that has been saved is never changed or refused when it's read again.
  claim every title: Title {
    if title == typed { succeeds and result == title }
  }

  text = tidy(typed)
  if looks_blank(text) { return none }
  if flaw_in(text) is some(flaw) { fail flaw }
  some(text)
}

pub fn Flaw.reason(self) -> Text {
  match self {
    :too_long(size) => "That's {size} characters, and a title may have {longest_title}."
    :hidden_character => "That has a hidden control character in it. Try typing it afresh."
    :linking_word(place) =>
      "Word {place} is kept for the tale's real causes. Try a title without it."
  }
}

fn tidy(typed: Str) -> Text { unicode.words(typed).join(" ") }

fn looks_blank(text: Str) -> Bool {
  for char in text.chars {
    if not kind_of(char).is_blank { return false }
  }

  true
}

fn flaw_in(text: Str) -> Flaw? {
  claim (result is some(:too_long(_))) == (text.char_count() > 40)

  if text.char_count() > longest_title { return :too_long(text.char_count()) }
  for char in text.chars {
    if kind_of(char).is_refused { return :hidden_character }
  }

  at = try unicode.words(text).find_where(may_read_as_link)
  :linking_word(at + 1)
}

// How a title treats each kind of character. It's blank if all its characters are, and otherwise
// it's refused if any of them is.
table Kind   | is_blank: Bool | is_refused: Bool {
  ordinary   | false          | false
  // A Latin letter besides A to Z, or an accent.
  accented   | false          | false
  space      | true           | false
  control    | false          | true

  // The rest are invisible. One that sets a direction could draw a backward linking word forward.
  direction  | true           | true
  // A Hangul filler takes room like a space, and could set a linking word apart.
  filler     | true           | true
  // Some fonts draw these as a box, which splits a word, and others as nothing.
  maybe_box  | true           | false
  // Any other, such as the joiner in an emoji, takes no room.
  zero_width | true           | false
}

fn kind_of(char: Char) -> Kind {
  match char {
    _ if char.is_space() => :space
    '\u{0}'..='\u{1f}' | '\u{7f}'..='\u{9f}' => :control
    '\u{61c}' | '\u{200e}' | '\u{200f}' => :direction                // Marks of direction
    '\u{202a}'..='\u{202e}' | '\u{2066}'..='\u{2069}' => :direction  // Embeddings and isolates
    '\u{115f}' | '\u{1160}' | '\u{3164}' | '\u{ffa0}' => :filler
    '\u{180f}' => :maybe_box                 // Mongolian's fourth variation selector
    '\u{1bca0}'..='\u{1bca3}' => :maybe_box  // The format controls of shorthand
    _ if unicode.is_default_ignorable(char) => :zero_width
    'À'..='Ö' | 'Ø'..='ö' | 'ø'..='\u{36f}' | '\u{1e00}'..='\u{1eff}' => :accented  // Not × or ÷
    else => :ordinary
  }
}

// The word is searched as each kind of font draws it: split at its boxes, and whole.
fn may_read_as_link(word: Str) -> Bool {
  has_linking_word(in_plain_letters(word, " ")) or has_linking_word(in_plain_letters(word, ""))
}

// The search for linking words knows only A to Z, so an x stands in for the ñ of "Soñar".
fn in_plain_letters(word: Str, box: Str) -> Text {
  var plain = ""
  for char in word.chars {
    match kind_of(char) {
      :accented => plain.push('x')
      :maybe_box => plain.add(box)
      :zero_width => {}
      else => plain.push_char(char)
    }
  }

  plain
}
