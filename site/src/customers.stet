// The day's appointments, in order.
import ./customer { Customer }
import ./customers/ferry
import ./customers/goose
import ./customers/marrow

pub fn all() -> List<Customer> {
  [goose.mrs_pargeter(), marrow.miss_adeyemi(), ferry.mrs_kowalski()]
}
