// The name of the shape that the dog is left in, and what its owner makes of it.
import ./coat { Region, spots }
import ./prose { Prose }

pub table Haircut | title: Prose         | remark: Prose {
  bald            | "The Boiled Chicken" | "I'm sure I came in with more dog than that."
  dandelion       | "The Dandelion"      | "It's all gone to his head. I daren't take him out in a wind."
  lion            | "The Bankrupt Lion"  | "He's very grand from the front. I shall have him enter rooms slowly."
  footstool       | "The Footstool"      | "He looks upholstered. Somebody is going to sit on him."
  bedsocks        | "The Bedsocks"       | "Well, he'll be warm in his socks, if nowhere else."
  duster          | "The Feather Duster" | "At least he can do the skirting boards."
  archipelago     | "The Archipelago"    | "A bit here and a bit there. Is that how they're wearing them in Paris?"
}

// A cut is named for the part of the dog that has the most tufts, if any one part has.
pub fn haircut_of(tufts: [Int]) -> Haircut {
  claim never panics

  if tufts.is_empty() { return :bald }
  most = Region.all.map(region => tufts_in(region, tufts)).max() else 0
  [region] = Region.all.filter(region => tufts_in(region, tufts) == most) else return :archipelago
  match region {
    :head => :dandelion
    :mane => :lion
    :body => :footstool
    :ankles => :bedsocks
    :tail => :duster
  }
}

// A tuft counts toward the haircut that it would make by itself.
pub fn Haircut.tufts(self) -> List<Int> {
  List.filled_by(spots.size, at => at).filter(at => haircut_of([at]) == self)
}

fn tufts_in(region: Region, tufts: [Int]) -> Int {
  var count = 0
  for at, spot in spots {
    if spot.region == region and tufts.has(at) { count += 1 }
  }

  count
}

test haircut_of {
  []                => :bald
  [0, 2, 19]        => :dandelion
  [0, 3, 6]         => :lion
  [7, 9, 15]        => :footstool
  [7, 17, 19]       => :bedsocks
  [0, 18, 19]       => :duster
  [0, 1, 9, 10, 19] => :archipelago
}
