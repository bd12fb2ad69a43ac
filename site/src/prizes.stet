// The rosettes and medals that have been won in this browser. No two stories share a slant, so a
// slant is enough to name a rosette.
import json { Json }
import storage
import ./order { Order }
import ./slant { Slant }

data Prizes { won: List<Text> = [] }
Prizes is Json

live rosettes = storage.slot("shaggy-dog-rosettes", Prizes {})

pub fn has_rosette(slant: Slant) -> Bool { @rosettes.value.won.has(slant.name) }

pub fn award_rosette(slant: Slant) {
  @rosettes.change(it => if not it.won.has(slant.name) { it.won.push(slant.name) })
}

// These have a slot of their own, or a tab that's been open since before medals would drop them as
// it saved a rosette.
live medals = storage.slot("shaggy-dog-medals", Prizes {})

fn medal_name(story: Str, order: Order) -> Text { "{story}-{order.number}" }

pub fn has_medal(story: Str, order: Order) -> Bool {
  @medals.value.won.has(medal_name(story, order))
}

pub fn award_medal(story: Str, order: Order) {
  name = medal_name(story, order)
  @medals.change(it => if not it.won.has(name) { it.won.push(name) })
}
