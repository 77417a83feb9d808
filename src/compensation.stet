// What is owed for one plot, and how that's divided among its owners.
import ./cell_area { Area, CellArea }
import ./register { Holding, Rate, Share }

pub type Money = Decimal(2)
pub type Percent = Int where 0 <= it <= 100
pub type MinRemainder = Area where it >= 0, "must be 0 or more"
pub type Allowance = Money where it >= 0

pub data Terms {
  cell_area: CellArea,
  cut_off_percent: Percent,
  min_remainder: MinRemainder,
  fencing: Allowance,
}

// Numbers of a plot's cells. The remainder is its dry land that keeps access.
pub data Loss { newly_flooded: Size, newly_cut_off: Size, remainder: Size, already_cut_off: Size }

pub data Payment { owner: Text, amount: Money }

pub data Award {
  plot: Int,
  loss: Loss,
  is_bought_out: Bool,
  amount: Money,
  payments: List<Payment>,
}

// A percentage has 2 decimal places, an area 9 and a rate 4, of which an amount keeps 2.
const units_per_cent = 10_000_000_000_000

pub fn Loss.is_affected(self) -> Bool { @newly_flooded > 0 or @newly_cut_off > 0 }

spec fn keeps_too_little(loss: Loss, terms: Terms) -> Bool {
  loss.remainder * terms.cell_area.units < terms.min_remainder.units
}

pub spec fn Loss.dry_today(self) -> Int {
  @newly_flooded + @newly_cut_off + @remainder + @already_cut_off
}

// The exact price of so many hundredths of a cell, rounded once to the cent, with halves going up.
pub spec fn land_cents(hundredths: Int, rate: Rate, terms: Terms) -> Int {
  (hundredths * (terms.cell_area.units * rate.units) + 5_000_000_000_000) / 10_000_000_000_000
}

// The rule itself: the lost land and one allowance, or a buyout if that applies and is more.
pub spec fn cents_due(loss: Loss, rate: Rate, terms: Terms) -> Int {
  lost = 100 * loss.newly_flooded + terms.cut_off_percent * loss.newly_cut_off
  unbought = land_cents(lost, rate, terms) + terms.fencing.units
  if keeps_too_little(loss, terms) {
    max(land_cents(100 * loss.dry_today(), rate, terms), unbought)
  } else {
    unbought
  }
}

// Each owner is paid to within a cent of their exact share, and no cent is lost or added.
spec fn is_division(amount: Money, shares: [Share], payments: [Payment]) -> Bool {
  whole = shares.sum(share => share.parts)
  payments.size == shares.size
    and payments.sum(payment => payment.amount.units) == amount.units
    and every at, share in shares {
      payments[at].owner == share.owner
        and (payments[at].amount.units * whole - amount.units * share.parts).abs() < whole
    }
}

pub spec fn Award.follows(self, holding: Holding, terms: Terms) -> Bool {
  @is_bought_out == keeps_too_little(@loss, terms)
    and @amount.units == cents_due(@loss, holding.rate, terms)
    and is_division(@amount, holding.shares, @payments)
}

// `base` is the same plot's award without an allowance.
pub spec fn Award.only_adds(self, allowance: Money, base: Award) -> Bool {
  added = @payments.sum(payment => payment.amount.units) - base.amount.units
  @loss == base.loss
    and @is_bought_out == base.is_bought_out
    and if @is_bought_out { 0 <= added <= allowance.units } else { added == allowance.units }
}

// Returns none if the amount is too large for Money.
pub fn award(plot: Int, loss: Loss, holding: Holding, terms: Terms) -> Award? {
  claim (result is none) == (cents_due(loss, holding.rate, terms) > Int.max_value())
  claim if result is some(made) {
    made.plot == plot and made.loss == loss and made.follows(holding, terms)
  }

  amount = try price(loss, holding.rate, terms)
  Award {
    plot,
    loss,
    is_bought_out: is_bought_out(loss, terms),
    amount,
    payments: divide(amount, holding.shares),
  }
}

fn is_bought_out(loss: Loss, terms: Terms) -> Bool {
  i128(loss.remainder) * terms.cell_area.units < terms.min_remainder.units
}

fn price(loss: Loss, rate: Rate, terms: Terms) -> Money? {
  claim (result is none) == (cents_due(loss, rate, terms) > Int.max_value())
  claim if result is some(amount) { amount.units == cents_due(loss, rate, terms) }

  lost = 100 * i128(loss.newly_flooded) + i128(terms.cut_off_percent) * loss.newly_cut_off
  lost_price = try land_price(lost, rate, terms)
  unbought = try lost_price.checked_add(terms.fencing)
  if not is_bought_out(loss, terms) { return unbought }

  dry_today = i128(loss.newly_flooded) + loss.newly_cut_off + loss.remainder + loss.already_cut_off
  max(try land_price(100 * dry_today, rate, terms), unbought)
}

fn land_price(hundredths: i128, rate: Rate, terms: Terms) -> Money? {
  require hundredths >= 0
  claim (result is none) == (land_cents(hundredths, rate, terms) > Int.max_value())
  claim if result is some(amount) { amount.units == land_cents(hundredths, rate, terms) }

  cell_price = i128(terms.cell_area.units) * rate.units
  exact = try hundredths.checked_mul(cell_price)
  cents = exact.div_round(units_per_cent, :half_up) else never
  Money.units(try Int.of(cents))
}

fn divide(amount: Money, shares: [Share]) -> List<Payment> {
  require shares.size >= 1
  claim is_division(amount, shares, result)

  amounts = amount.split_by_weights(shares.map(share => Int(share.parts)))
    else panic("every owner has at least one part")
  List.filled_by(shares.size, at => Payment { owner: shares[at].owner, amount: amounts[at] })
}

// This is how a plot's loss changes as the level rises.
pub spec fn Loss.grows_into(self, later: Loss) -> Bool {
  @newly_flooded <= later.newly_flooded
    and @newly_flooded + @newly_cut_off <= later.newly_flooded + later.newly_cut_off
    and @dry_today() == later.dry_today()
    and later.remainder <= @remainder
}

pub proof fn greater_loss_earns_no_less(loss: Loss, later: Loss, rate: Rate, terms: Terms) {
  require loss.grows_into(later)
  claim cents_due(loss, rate, terms) <= cents_due(later, rate, terms)

  // A plot that's bought out stays so.
  prove if keeps_too_little(loss, terms) { keeps_too_little(later, terms) }

  // Flooded land is never paid less than cut off land.
  prove 100 * loss.newly_flooded + terms.cut_off_percent * loss.newly_cut_off
    <= 100 * later.newly_flooded + terms.cut_off_percent * later.newly_cut_off
}

// With no minimum, no plot is bought out.
pub proof fn buyout_costs_the_owners_nothing(loss: Loss, rate: Rate, terms: Terms) {
  claim cents_due(loss, rate, terms) >= cents_due(loss, rate, Terms { ..terms, min_remainder: 0 })
}
