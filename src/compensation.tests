import ./register { Parts }

const plain_terms = Terms { cell_area: 1, cut_off_percent: 100, min_remainder: 0, fencing: 0 }

fn flooded(cells: Size) -> Loss {
  Loss { newly_flooded: cells, newly_cut_off: 0, remainder: 0, already_cut_off: 0 }
}

test "cut off land is paid in part, until the remainder is below the minimum" {
  loss = Loss { newly_flooded: 6, newly_cut_off: 1, remainder: 9, already_cut_off: 0 }
  terms = Terms { cell_area: 100, cut_off_percent: 50, min_remainder: 900, fencing: 0 }
  expect price(loss, 2.5, terms) == 1625
  expect price(loss, 2.5, Terms { ..terms, cut_off_percent: 0 }) == 1500
  expect price(loss, 2.5, Terms { ..terms, min_remainder: 900.000000001 }) == 4000
}

test "a plot with no remainder is only bought out if there's a minimum" {
  expect not is_bought_out(flooded(1), plain_terms)
  expect is_bought_out(flooded(1), Terms { ..plain_terms, min_remainder: 0.000000001 })
}

test "an amount is rounded once, with halves going up" {
  expect price(flooded(49), 0.0001, plain_terms) == 0
  expect price(flooded(50), 0.0001, plain_terms) == 0.01
  expect price(flooded(250), 0.0001, plain_terms) == 0.03
  expect price(Loss { ..flooded(1), newly_cut_off: 1 }, 0.004, plain_terms) == 0.01
  expect price(flooded(1), 0.005, Terms { ..plain_terms, cell_area: 0.999999999 }) == 0
}

test "an amount is exact up to the limit, and there's none beyond it" {
  top_rate: Rate = 922337203685477.5807
  huge_cells = Terms { ..plain_terms, cell_area: 9223372036.854775807 }
  expect price(flooded(100), top_rate, plain_terms) == 92233720368547758.07
  expect price(flooded(101), top_rate, plain_terms) is none
  expect price(flooded(Size.largest()), top_rate, huge_cells) is none
  expect price(flooded(Size.largest()), 0, huge_cells) == 0
}

test "the allowance counts toward the limit, even if the plot is bought out" {
  terms = Terms { ..plain_terms, fencing: 92233720368547757.07 }
  expect price(flooded(1), 1, terms) == 92233720368547758.07
  expect price(flooded(1), 1.01, terms) is none
  expect price(flooded(1), 1, Terms { ..terms, min_remainder: 1 }) == 92233720368547758.07
  expect price(flooded(1), 1.01, Terms { ..terms, min_remainder: 1 }) is none
}

fn cents_for(cents: Int, parts: [Parts]) -> List<Int> {
  shares = parts.map(each => Share { owner: "Ames", parts: each })
  divide(Money.units(cents), shares).map(payment => payment.amount.units)
}

test "leftover cents go to the largest fractions, and then to the earlier lines" {
  expect cents_for(7, [1, 2]) == [2, 5]
  expect cents_for(101, [1, 1, 1]) == [34, 34, 33]
  expect cents_for(2, [1, 3]) == [1, 1]
  expect cents_for(2, [3, 1]) == [2, 0]
  expect cents_for(0, [1, 2]) == [0, 0]
}

// This follows from the rule for leftover cents, and README.md says that it can happen.
test "an owner can lose a leftover cent when the plot's amount rises" {
  expect cents_for(3, [1, 3, 3]) == [1, 1, 1]
  expect cents_for(4, [1, 3, 3]) == [0, 2, 2]
}

test "the parts may add up to more than 64 bits" {
  top = Int.max_value()
  expect cents_for(top, [top, top, 1]) == [top / 2, top / 2, 1]
}
