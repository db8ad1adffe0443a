// A small part of some blanks' combinations, for a quick look where there may be too many to try.
import ./blank { Blank, Count }
import ./signs

// A few values in a row for each of some blanks, and how many combinations those have.
pub data Window { firsts: List<Int>, widths: List<Int>, count: Int }

// Centers each blank's values on 0, as far as it can, and has at most `limit` combinations.
pub fn Window.near_zero(blanks: [Blank], limit: Count) -> Window {
  (widths, count) = even_widths(blanks.map(blank => Int(blank.size)), limit)
  firsts = List.filled_by(blanks.size, wheel => {
    centered = signs.count_negatives(blanks[wheel]) - (widths[wheel] - 1) / 2
    centered.clamp(0, blanks[wheel].size - widths[wheel])
  })

  Window { firsts, widths, count }
}

// Returns a width up to each size, and their product, which is at most `limit`.
fn even_widths(sizes: [Int], limit: Count) -> (List<Int>, Int) {
  var widths = sizes.map(_ => 1), product = 1, earlier = 0
  while product > earlier {
    earlier = product
    for at, size in sizes {
      wider = product + product / widths[at]
      if widths[at] == size or wider > limit { continue }
      widths[at] += 1
      product = wider
    }
  }

  (widths, product)
}
