// "Because" and "so" are kept for real causal links, and only tale.stet writes those. Everything
// else that an owner says is Prose, which can't hold either word.

pub type Prose = Text where not has_linking_word(it), "can't say \"because\" or \"so\""

pub fn has_linking_word(text: Str) -> Bool {
  var word = List<u8>()
  for byte in text.lower_ascii().bytes {
    if byte is 'a'..='z' {
      word.push(byte)
      continue
    }

    if is_linking_word(word) { return true }
    word.clear()
  }

  is_linking_word(word)
}

fn is_linking_word(word: [u8]) -> Bool { word == "because".bytes or word == "so".bytes }

test "either word is found, whatever its case or punctuation" {
  text = each("so", "So I left", "I left BECAUSE of it", "just so.", "“So,” he said", "so-called")
  expect has_linking_word(text) and Prose.of(text) is none
}

test "other words may have the same letters" {
  text = each("", "also some soup", "the cause", "s o")
  expect not has_linking_word(text) and Prose.of(text) is not none
}
