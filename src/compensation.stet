// What is owed for one plot, and how that's divided among its owners.
import ./cell_area { Area, CellArea }
import ./register { Holding, Rate, Share }

pub type Money = Decimal(2)
pub type Percent = Int where 0 <= it <= 100
pub type MinRemainder = Area where it >= 0, "must be 0 or more"
pub data Terms { cell_area: CellArea, cut_off_percent: Percent, min_remainder: MinRemainder }

// Numbers of a plot's cells. The remainder is its dry land that keeps access.
pub data Loss { newly_flooded: Size, newly_cut_off: Size, remainder: Size }

pub data Payment { owner: Text, amount: Money }

pub data Award {
  plot: Int,
  loss: Loss,
  is_bought_out: Bool,
  amount: Money,
  payments: List<Payment>,
}

// A percentage has 2 decimal places, an area 9 and a rate 4, of which an amount keeps 2.
const units_per_cent = 10_000_000_000_000

pub fn Loss.is_affected(self) -> Bool { @newly_flooded > 0 or @newly_cut_off > 0 }

// Returns none if the amount is too large for Money.
pub fn award(plot: Int, loss: Loss, holding: Holding, terms: Terms) -> Award? {
  amount = try price(loss, holding.rate, terms)
  Award {
    plot,
    loss,
    is_bought_out: is_bought_out(loss, terms),
    amount,
    payments: divide(amount, holding.shares),
  }
}

fn is_bought_out(loss: Loss, terms: Terms) -> Bool {
  i128(loss.remainder) * terms.cell_area.units < terms.min_remainder.units
}

fn price(loss: Loss, rate: Rate, terms: Terms) -> Money? {
  percent_of_a_cell: i128 = if is_bought_out(loss, terms) {
    100 * (i128(loss.newly_flooded) + loss.newly_cut_off + loss.remainder)
  } else {
    100 * i128(loss.newly_flooded) + i128(terms.cut_off_percent) * loss.newly_cut_off
  }

  cell_price = i128(terms.cell_area.units) * rate.units
  exact = try percent_of_a_cell.checked_mul(cell_price)
  cents = exact.div_round(units_per_cent, :half_up) else never
  Money.units(try Int.of(cents))
}

fn divide(amount: Money, shares: [Share]) -> List<Payment> {
  require shares.size >= 1

  amounts = amount.split_by_weights(shares.map(share => Int(share.parts)))
    else panic("every owner has at least one part")
  List.filled_by(shares.size, at => Payment { owner: shares[at].owner, amount: amounts[at] })
}
