// The page's state: whose dog is on the table, and how far the haircut has got.
import ./customers
import ./tale { point_of, tell }
import ./trim { Trim }

pub live customer = customers.all[0]
pub var trim = Trim(customers.all[0].story)
pub live sentences = tell(@trim)
pub live point = point_of(@sentences)
