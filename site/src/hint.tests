import ./appointments { Guest, OrderPlace, TuftNumber, clipped, filling_cuts, plain_copy }
import ./customers
import ./plain_order { plain_orders }

fn hint_for(guest: Int, place: Int, trim: Trim) -> Hint {
  Hint(customers.all()[guest].orders[place], trim)
}

fn in_words(hint: Hint) -> Text {
  match hint {
    :show_owner => "show"
    :clip(at) => "clip {at + 1}"
    :undo(count) => "undo {count}"
  }
}

// The haircut that the hints end in. One undo and ten cuts are the most that it should take.
fn follow(guest: Int, place: Int, take trim: Trim) -> Trim {
  for step in 0..12 {
    match hint_for(guest, place, trim) {
      :show_owner => return trim
      :clip(at) => trim.clip(at)
      :undo(count) => {
        expect step == 0
        for _ in 0..count { trim.undo() }
      }
    }
  }

  panic("the hints go on too long")
}

test "from an unclipped dog, the hints are the lowest cuts that fill the order" {
  set_time_limit(120s)
  (guest, place) = (each(0..3), each(0..3))
  expect plain_copy(follow(guest, place, clipped(guest, []))).clipped == filling_cuts[guest][place]
}

test "following the hints fills the order after any cuts" (
  guest: Guest,
  place: OrderPlace,
  cuts: List<TuftNumber>,
) {
  set_time_limit(120s)
  dog = plain_copy(follow(guest, place, clipped(guest, cuts)))
  expect plain_orders[guest][place].missed(dog) == []
}

type Few = Int where 0 <= it <= 3
type Strays = List<TuftNumber> where it.size <= 3

// All but a few cuts of a way to fill the order are made, from either end, and then some others.
test "a hint is what trying every cut would give" (
  guest: Guest,
  place: OrderPlace,
  left_out: Few,
  is_reversed: Bool,
  strays: Strays,
) {
  set_time_limit(120s)
  way = filling_cuts[guest][place]
  trim = clipped(guest, (if is_reversed { way.reversed() } else { way })[left_out..] + strays)
  expect in_words(hint_for(guest, place, trim)) == plain_orders[guest][place].hint(plain_copy(trim))
}

test "a dog that's been clipped bald from the tail up has to be undone altogether" {
  (guest, place) = (each(0..3), each(0..3))
  trim = clipped(guest, List.filled_by(20, at => 20 - at))
  expect hint_for(guest, place, trim) == :undo(20)
}
