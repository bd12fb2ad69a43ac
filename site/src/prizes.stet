// The rosettes that have been won in this browser. No two stories share a slant, so a slant is
// enough to name one.
import json { Json }
import storage
import ./slant { Slant }

data Prizes { won: List<Text> = [] }
Prizes is Json

live prizes = storage.slot("shaggy-dog-rosettes", Prizes {})

pub fn has_won(slant: Slant) -> Bool { @prizes.value.won.has(slant.name) }

pub fn award(slant: Slant) {
  @prizes.change(it => if not it.won.has(slant.name) { it.won.push(slant.name) })
}
