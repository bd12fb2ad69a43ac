// A haircut as it's written in the page's address: the tufts that were cut, in order, as "1-4-12".
// An order goes by its number.
import ./customer { Customer }
import ./grooming { Grooming }
import ./order { Order }
import ./story { Story }
import ./title { Title }
import ./trim { Trim }

// Even a period is escaped in a title, or a chat program would leave it off the end of a link.
const unescaped = ascii_set_where(byte => byte is 'a'..='z' | 'A'..='Z' | '0'..='9')

pub fn link_to(
  customer: Customer,
  order: Order?,
  trim: Trim,
  is_finished: Bool,
  title: Title?,
) -> Text {
  var link = "/?story={customer.id}"
  if order is some(taken) { link += "&order={taken.number}" }
  if not trim.cuts.is_empty() { link += "&cuts={write_cuts(trim)}" }
  if is_finished { link += "&finished=yes" }
  if title is some(given) { link += "&title={write_title(given)}" }

  link
}

// Each dog that isn't on the table, under its story's id, as in "&goose-order=2&goose=1-4".
pub fn waiting_dogs(customers: [Customer], grooming: Grooming) -> Text {
  var query = ""
  for dog, trim in grooming.trims {
    if dog == grooming.on_table { continue }
    id = customers[dog].id
    if grooming.orders[dog] is some(order) { query += "&{id}-order={order.number}" }
    if not trim.cuts.is_empty() { query += "&{id}={write_cuts(trim)}" }
  }

  query
}

fn write_title(title: Title) -> Text {
  claim result.bytes.percent_decoded(true) == some(title.bytes)
  claim not result.has('&') and not result.has('#')

  title.percent_encode(keep: unescaped, space_is_plus: true)
}

fn write_cuts(trim: Trim) -> Text { trim.cuts.map(at => "{at + 1}").join("-") }

// Anyone can edit an address, so the cuts are made afresh, and any that make no sense are skipped.
pub fn read_cuts(story: Story, cuts: Str) -> Trim {
  var trim = Trim(story)
  for word in cuts.split('-') {
    if word.to_int() is some(number) and number > 0 { trim.clip(number - 1) }
  }

  trim
}

pub fn read_order(customer: Customer, number: Str) -> Order? {
  customer.orders.first_where(order => "{order.number}" == number)
}
