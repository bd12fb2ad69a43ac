// The title that a reader gives a finished tale, whether it's typed or comes in an address.
import unicode
import ./prose { has_linking_word }

pub const longest_title = 40

// A title is tidy already, so reading it back from an address can't change it.
pub type Title = Text where it == tidy(it) and not looks_blank(it) and flaw_in(it) is none

// A linking word goes by its place in the title, from 1, since the page may not quote it.
pub type Flaw = too_long(size: Int) | control_character | linking_word(place: Int)

// A blank title is none, and one that can't be used fails with its Flaw.
pub fn read_title(typed: Str) -> Title? {
  claim if succeeds and result is some(title) { title == tidy(typed) and title.char_count() <= 40 }
  claim (succeeds and result is none) == looks_blank(tidy(typed))

  // A title that has been saved is never changed or refused when it's read again.
  claim every title: Title {
    if title == typed { succeeds and result == title }
  }

  text = tidy(typed)
  if looks_blank(text) { return none }
  if flaw_in(text) is some(flaw) { fail flaw }
  some(text)
}

pub fn Flaw.reason(self) -> Text {
  match self {
    :too_long(size) => "That's {size} characters, and a title may have {longest_title}."
    :control_character => "That has a hidden control character in it. Try typing it afresh."
    :linking_word(place) =>
      "Word {place} is kept for the tale's real causes. Try a title without it."
  }
}

fn tidy(typed: Str) -> Text { unicode.words(typed).join(" ") }

fn looks_blank(text: Str) -> Bool {
  for char in text.chars {
    if not char.is_space() and not unicode.is_default_ignorable(char) { return false }
  }

  true
}

fn flaw_in(text: Str) -> Flaw? {
  claim (result is some(:too_long(_))) == (text.char_count() > 40)

  if text.char_count() > longest_title { return :too_long(text.char_count()) }
  for char in text.chars {
    if is_control(char) or sets_direction(char) or is_hangul_filler(char) {
      return :control_character
    }
  }

  at = try unicode.words(text).find_where(may_read_as_link)
  :linking_word(at + 1)
}

fn is_control(char: Char) -> Bool { char is '\u{0}'..='\u{1f}' | '\u{7f}'..='\u{9f}' }

// These could have a linking word that's typed backward drawn forward.
fn sets_direction(char: Char) -> Bool {
  char is '\u{61c}' | '\u{200e}' | '\u{200f}' | '\u{202a}'..='\u{202e}' | '\u{2066}'..='\u{2069}'
}

// These take room like a space, which could set a linking word apart.
fn is_hangul_filler(char: Char) -> Bool {
  char is '\u{115f}' | '\u{1160}' | '\u{3164}' | '\u{ffa0}'
}

// Five invisible characters may be drawn as boxes, which end a word, so it's read both ways.
fn may_read_as_link(word: Str) -> Bool {
  parts = unicode.split_where(word, char => char is '\u{180f}' | '\u{1bca0}'..='\u{1bca3}')
  has_linking_word(in_plain_letters(word))
    or parts.any(it => has_linking_word(in_plain_letters(it)))
}

// The search for linking words knows only A to Z. So an x stands in for any other Latin letter or
// accent, as in "Soñar", and what can't be seen is left out.
fn in_plain_letters(word: Str) -> Text {
  var plain = ""
  for char in word.chars {
    if unicode.is_default_ignorable(char) { continue }
    plain.push_char(if is_accented(char) { 'x' } else { char })
  }

  plain
}

// These are Unicode's blocks of further Latin letters and of accents, less the signs × and ÷.
fn is_accented(char: Char) -> Bool {
  char is 'À'..='Ö' | 'Ø'..='ö' | 'ø'..='\u{36f}' | '\u{1e00}'..='\u{1eff}'
}
