import ./appointments { Guest, OrderPlace, TuftNumber, clipped, filling_cuts, plain_copy }
import ./customers
import ./plain_order { PlainOrder, plain_orders }

test "the customers' orders have the terms in the plain account" {
  for guest, customer in customers.all() {
    expect customer.orders.map(it => it.number) == [1, 2, 3]
    expect plain_orders[guest] == customer.orders.map(order => PlainOrder {
      ending: order.ending.label,
      blamed: order.blame.at + 1,
      cause: order.blame.cause + 1,
      haircut: order.haircut.title.replace("The ", ""),
      snips: order.snips,
    })
  }
}

test "each order has two lines of its own" {
  orders = customers.all().flat_map(it => it.orders)
  expect Set.of(orders.map(it => it.request) + orders.map(it => it.praise)).size == 18
}

test "every order can be filled" {
  (guest, place) = (each(0..3), each(0..3))
  expect customers.all()[guest].orders[place].is_filled(clipped(guest, filling_cuts[guest][place]))
}

type SkippedCuts = Int where 0 <= it <= 2

// Few haircuts come near an order by chance, so these start from a part of one that fills it.
test "the six conditions keep to the plain account" (
  guest: Guest,
  place: OrderPlace,
  skipped: SkippedCuts,
  more: List<TuftNumber>,
) {
  order = customers.all()[guest].orders[place]
  trim = clipped(guest, filling_cuts[guest][place][skipped..] + more)
  missed = plain_orders[guest][place].missed(plain_copy(trim))
  expect order.missed(trim).map(it => Text(it.name)) == missed
  expect order.is_filled(trim) == missed.is_empty()
}
