// The day's appointments, in order.
import ./customer { Customer }
import ./customers/goose

pub fn all() -> List<Customer> { [goose.mrs_pargeter()] }
