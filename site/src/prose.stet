// "Because" and "so" are kept for real causal links, and only tale.stet writes those. Everything
// else that an owner says is Prose, which can't hold either word.

pub type Prose = Text where not has_linking_word(it), "can't say \"because\" or \"so\""

// Whether `word` stands at `start` with no letter on either side of it.
spec fn has_word_at(text: [u8], start: Int, word: [u8]) -> Bool {
  end = start + word.size
  0 <= start
    and end <= text.size
    and text[start..end] == word
    and (start == 0 or text[start - 1] is not 'a'..='z')
    and (end == text.size or text[end] is not 'a'..='z')
}

spec fn links_at(text: [u8], start: Int) -> Bool {
  has_word_at(text, start, "because".bytes) or has_word_at(text, start, "so".bytes)
}

pub fn has_linking_word(text: Str) -> Bool {
  claim result
    == any start in 0..text.lower_ascii().size { links_at(text.lower_ascii().bytes, start) }

  lower = text.lower_ascii()
  var word = List<u8>()
  for at, byte in lower.bytes {
    // `word` is the run of letters that ends here, and no linking word starts before it.
    invariant word.size <= at and word == lower.bytes[at - word.size..at]
    invariant every place in at - word.size..at { lower.bytes[place] is 'a'..='z' }
    invariant word.size == at or lower.bytes[at - word.size - 1] is not 'a'..='z'
    invariant every start in 0..at - word.size { not links_at(lower.bytes, start) }

    if byte is 'a'..='z' {
      word.push(byte)
      continue
    }

    if is_linking_word(word) { return true }
    word.clear()
  }

  is_linking_word(word)
}

fn is_linking_word(word: [u8]) -> Bool { word == "because".bytes or word == "so".bytes }

test "either word is found, whatever its case or punctuation" {
  text = each("so", "So I left", "I left BECAUSE of it", "just so.", "“So,” he said", "so-called")
  expect has_linking_word(text) and Prose.of(text) is none
}

test "other words may have the same letters" {
  text = each("", "also some soup", "the cause", "s o")
  expect not has_linking_word(text) and Prose.of(text) is not none
}
