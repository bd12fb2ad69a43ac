// A haircut as it's written in the page's address: the tufts that were cut, in order, as "1-4-12".
import ./story { Story }
import ./trim { Trim }

pub fn write_cuts(trim: Trim) -> Text { trim.cuts.map(at => "{at + 1}").join("-") }

// Anyone can edit an address, so the cuts are made afresh, and any that make no sense are skipped.
pub fn read_cuts(story: Story, cuts: Str) -> Trim {
  var trim = Trim(story)
  for word in cuts.split('-') {
    if word.to_int() is some(number) and number > 0 { trim.clip(number - 1) }
  }

  trim
}
