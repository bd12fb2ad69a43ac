// The page's address, and how it's written and read. A haircut is the tufts that were cut, in
// order, as "1-4-12", and an order goes by its number.
import ./customer { Customer }
import ./grooming { Grooming }
import ./order { Order }
import ./story { Story }
import ./title { Title, read_title }
import ./trim { Trim }

// The keys of the dog on the table.
const story_key = "story"
const order_key = "order"
const cuts_key = "cuts"
const finished_key = "finished"
const title_key = "title"

// A waiting dog's keys are made from its story's id, as in "&goose-order=2&goose=1-4".
fn waiting_order_key(customer: Customer) -> Text { "{customer.id}-{order_key}" }

fn waiting_cuts_key(customer: Customer) -> Text { customer.id }

// Even a period is escaped in a title, or a chat program would leave it off the end of a link.
const unescaped = ascii_set_where(byte => byte is 'a'..='z' | 'A'..='Z' | '0'..='9')

pub fn link_to(
  customer: Customer,
  order: Order?,
  trim: Trim,
  is_finished: Bool,
  title: Title?,
) -> Text {
  var link = "/?{story_key}={customer.id}"
  if order is some(taken) { link += "&{order_key}={taken.number}" }
  if not trim.cuts.is_empty() { link += "&{cuts_key}={write_cuts(trim)}" }
  if is_finished { link += "&{finished_key}=yes" }
  if title is some(given) { link += "&{title_key}={write_title(given)}" }

  link
}

// The rest of the address, for each dog that isn't on the table.
pub fn waiting_dogs(customers: [Customer], grooming: Grooming) -> Text {
  var query = ""
  for dog, trim in grooming.trims {
    if dog == grooming.on_table { continue }
    customer = customers[dog]
    if grooming.orders[dog] is some(order) {
      query += "&{waiting_order_key(customer)}={order.number}"
    }

    if not trim.cuts.is_empty() { query += "&{waiting_cuts_key(customer)}={write_cuts(trim)}" }
  }

  query
}

fn write_title(title: Title) -> Text {
  claim result.bytes.percent_decoded(true) == some(title.bytes)
  claim not result.has('&') and not result.has('#')

  title.percent_encode(keep: unescaped, space_is_plus: true)
}

fn write_cuts(trim: Trim) -> Text { trim.cuts.map(at => "{at + 1}").join("-") }

// `query` gives a key's value. If the address names no story, every dog is read as a waiting one,
// and the first is put on the table.
pub fn read_address(customers: [Customer], query: fn(Str) -> Text?) -> Grooming {
  named = customers.find_where(customer => query(story_key) == customer.id)
  var trims = List<Trim>(), orders = List<Order?>()
  for dog, customer in customers {
    cuts = if dog == named { query(cuts_key) } else { query(waiting_cuts_key(customer)) }
    order = if dog == named { query(order_key) } else { query(waiting_order_key(customer)) }
    trims.push(read_cuts(customer.story, cuts else ""))
    orders.push(read_order(customer, order else ""))
  }

  var grooming = Grooming(trims, orders, named else 0)
  if query(finished_key) == "yes" { _ = grooming.finish() }
  grooming.retitle(read_title(query(title_key) else "") catch _ { none })
  grooming
}

// Anyone can edit an address, so the cuts are made afresh, and any that make no sense are skipped.
pub fn read_cuts(story: Story, cuts: Str) -> Trim {
  var trim = Trim(story)
  for word in cuts.split('-') {
    if word.to_int() is some(number) and number > 0 { trim.clip(number - 1) }
  }

  trim
}

fn read_order(customer: Customer, number: Str) -> Order? {
  customer.orders.first_where(order => "{order.number}" == number)
}
