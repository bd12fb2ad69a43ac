// The day's appointments, in order.
import ./customer { Customer }
import ./customers/goose

pub const all: List<Customer> = [goose.mrs_pargeter]
