// What an owner says of the coat has to be true of every haircut that fills her order.
import unicode
import ./appointments { clipped }
import ./customers
import ./haircut { haircut_of }
import ./plain_order { PlainOrder, plain_orders }
import ./plain_story { PlainStory }
import ./verdict { Verdict }

// Every way to finish a haircut that has dealt with the tufts before `number`, and kept `kept`.
fn fillings(order: PlainOrder, dog: PlainStory, kept: [Int], number: Int) -> List<PlainStory> {
  if kept.size > 8 or dog.clipped.size > order.snips { return [] }
  if [order.cause, order.blamed, 20].any(it => it < number and not kept.has(it)) { return [] }
  if number > 20 {
    return if order.missed(dog).is_empty() { [dog] } else { [] }
  }

  causes = dog.causes(number)
  if causes.size > 0 and not causes.any(it => kept.has(it)) {
    return fillings(order, dog, kept, number + 1)
  }

  fillings(order, dog, kept + [number], number + 1)
    + fillings(order, dog.without(number), kept, number + 1)
}

// The tufts that a word speaks of.
fn tufts_named(word: Str) -> List<Int> {
  match word.strip_suffix("s") else word {
    "ankle" | "leg" | "paw" | "sock" | "bedsock" => [8, 9, 17, 18]
    "behind" => [10, 11, 12, 13, 14, 15, 16, 17, 18, 19, 20]
    else => []
  }
}

// How many of them an earlier word says are woolly. "His socks" are however many he has.
fn number_said(word: Str, noun: Str) -> Int? {
  match word {
    "no" | "nothing" => 0
    "one" => 1
    "two" | "both" => 2
    "three" => 3
    "four" | "each" | "every" | "all" => 4
    "his" if noun is "ankles" | "legs" | "paws" => 4
    else => none
  }
}

// The phrases that count a part of the coat, and get it wrong.
fn miscounts(remark: Str, standing: [Int]) -> List<Text> {
  words = unicode.split_where(remark, it => not unicode.is_letter(it)).map(it => it.lower_ascii())
  var wrong = List<Text>()
  for at, noun in words {
    tufts = tufts_named(noun)
    if tufts.is_empty() { continue }
    for start in max(0, at - 2)..at {
      said = number_said(words[start], noun) else continue
      if said != tufts.count(it => standing.has(it)) { wrong.push(words[start..=at].join(" ")) }
    }
  }

  wrong
}

test "a count of the coat is read, and compared with the dog" {
  remark = "Three stout socks, and wool on every leg! His socks are lovely."
  expect miscounts(remark, [8, 9, 17, 20]) == ["every leg"]
  expect miscounts(remark, [8, 9, 17, 18]) == ["three stout socks"]
}

// A search apart from the page found as many haircuts for each order.
const filling_counts: List<List<Int>> = [[91, 21, 3], [125, 16, 1], [78, 13, 1]]

test "she miscounts nothing on any dog that fills her order" {
  set_time_limit(120s)
  (guest, place) = (each(0..3), each(0..3))
  customer = customers.all()[guest]
  dogs = fillings(plain_orders[guest][place], PlainStory { story: customer.story }, [], 1)
  expect dogs.size == filling_counts[guest][place]
  for dog in dogs {
    trim = clipped(guest, dog.clipped)
    said = customer.orders[place].reply(trim)
      + Verdict(customer, trim).opinion
      + [haircut_of(trim.remaining()).remark]
    expect said.flat_map(it => miscounts(it, dog.standing())) == []
  }
}
