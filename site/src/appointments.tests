// Helpers that choose one of the day's customers, an order of hers and cuts to her dog.
import ./bookmark { read_cuts }
import ./customers
import ./plain_story { PlainStory }
import ./trim { Trim }

// A customer's place among the appointments, and an order's among her three.
pub type Guest = Int where 0 <= it < 3
pub type OrderPlace = Int where 0 <= it < 3

pub type TuftNumber = Int where 1 <= it <= 20

// A way to fill each order. A brute-force search, apart from the page, gave each as the lowest cuts
// that would do.
pub const filling_cuts: List<List<List<Int>>> = [
  [[1, 3, 6, 7, 8, 10, 13, 15, 17], [1, 3, 4, 7, 9, 10, 12], [1, 4, 5, 6, 9, 10, 17]],
  [[1, 4, 5, 6, 9, 10, 12], [1, 2, 5, 8, 9, 10], [2, 4, 6, 10, 13, 18]],
  [[1, 3, 4, 8, 10, 14, 18], [4, 5, 6, 8, 9, 10, 12, 16, 18], [1, 4, 5, 6, 10]],
]

fn spell_cuts(numbers: [Int]) -> Text { numbers.map(it => "{it}").join("-") }

pub fn address_of(guest: Int, order_number: Int, cuts: [Int]) -> Text {
  "/?story={customers.all()[guest].id}&order={order_number}&cuts={spell_cuts(cuts)}"
}

pub fn clipped(guest: Int, cuts: [Int]) -> Trim {
  read_cuts(customers.all()[guest].story, spell_cuts(cuts))
}

pub fn plain_copy(trim: Trim) -> PlainStory {
  PlainStory { story: trim.story, clipped: trim.cuts.map(at => at + 1) }
}
