import ./bookmark { read_cuts }
import ./customers
import ./plain_order { PlainOrder, plain_orders }
import ./plain_story { PlainStory }

pub type Third = Int where 0 <= it < 3

// A way to fill each order. A brute-force search, apart from the page, gave each as the lowest cuts
// that would do.
pub const filling_cuts: List<List<List<Int>>> = [
  [[1, 3, 6, 7, 8, 10, 13, 15, 17], [1, 3, 4, 7, 9, 10, 12], [1, 4, 5, 6, 9, 10, 17]],
  [[1, 4, 5, 6, 9, 10, 12], [1, 2, 5, 8, 9, 10], [2, 4, 6, 10, 13, 18]],
  [[1, 3, 4, 8, 10, 14, 18], [4, 5, 6, 8, 9, 10, 12, 16, 18], [1, 4, 5, 6, 10]],
]

pub fn clipped(guest: Int, numbers: [Int]) -> Trim {
  read_cuts(customers.all()[guest].story, numbers.map(it => "{it}").join("-"))
}

pub fn plain_copy(trim: Trim) -> PlainStory {
  PlainStory { story: trim.story, clipped: trim.cuts.map(at => at + 1) }
}

test "the customers have the ticket's orders" {
  for guest, customer in customers.all() {
    expect customer.orders.map(it => it.number) == [1, 2, 3]
    expect plain_orders[guest] == customer.orders.map(order => PlainOrder {
      ending: order.ending.label,
      blamed: order.blame.at + 1,
      cause: order.blame.cause + 1,
      haircut: order.haircut.title.replace("The ", ""),
      snips: order.snips,
    })
  }
}

test "each order has two lines of its own" {
  orders = customers.all().flat_map(it => it.orders)
  expect Set.of(orders.map(it => it.request) + orders.map(it => it.praise)).size == 18
}

test "every order can be filled" {
  (guest, place) = (each(0..3), each(0..3))
  expect customers.all()[guest].orders[place].is_filled(clipped(guest, filling_cuts[guest][place]))
}

pub type TuftNumber = Int where 1 <= it <= 20

// Few haircuts come near an order by chance, so these start from a part of one that fills it.
test "the six conditions keep to the plain account" (
  guest: Third,
  place: Third,
  skipped: Third,
  more: List<TuftNumber>,
) {
  order = customers.all()[guest].orders[place]
  trim = clipped(guest, filling_cuts[guest][place][skipped..] + more)
  missed = plain_orders[guest][place].missed(plain_copy(trim))
  expect order.missed(trim).map(it => Text(it.name)) == missed
  expect order.is_filled(trim) == missed.is_empty()
}
