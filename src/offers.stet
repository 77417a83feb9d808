// Groups a level's payments by owner.
import ./compensation { Award, Money, Payment }
import ./schedule { Costing }

// All that one owner is paid at a level, with an item for each of their affected plots.
pub data Offer { owner: Text, items: List<Item> }
pub data Item { plot: Int, amount: Money }

pub fn Offer.amount(self) -> Money {
  claim result.units == @cents()

  @items.sum(item => item.amount)
}

spec fn Offer.cents(self) -> Int { @items.sum(item => item.amount.units) }

spec fn Offer.cents_for(self, plot: Int) -> Int {
  @items.sum(item => if item.plot == plot { item.amount.units } else { 0 })
}

// The offers are in byte order of name.
pub fn from_costing(costing: Costing) -> List<Offer> {
  claim result.sum(offer => offer.cents()) == costing.total.units
  claim every plot: Int {
    result.sum(offer => offer.cents_for(plot)) == awarded_for(costing.awards, plot)
  }

  var by_owner = Map<Text, Offer>()
  for at, award in costing.awards {
    invariant by_owner.values().sum(offer => offer.cents())
      == costing.awards[..at].sum(done => done.amount.units)

    add_items(edit by_owner, award)
  }

  by_owner.values().sorted_by(offer => offer.owner[..])
}

spec fn awarded_for(awards: [Award], plot: Int) -> Int {
  awards.sum(award => if award.plot == plot { award.amount.units } else { 0 })
}

fn add_items(edit by_owner: Map<Text, Offer>, award: Award) {
  spec paid = award.payments.sum(payment => payment.amount.units)
  claim by_owner.values().sum(offer => offer.cents())
    == (old by_owner).values().sum(offer => offer.cents()) + paid
  claim every plot: Int {
    by_owner.values().sum(offer => offer.cents_for(plot))
      == (old by_owner).values().sum(offer => offer.cents_for(plot))
        + if plot == award.plot { paid } else { 0 }
  }

  for at, Payment { owner, amount } in award.payments {
    invariant by_owner.values().sum(offer => offer.cents())
      == (old by_owner).values().sum(offer => offer.cents())
        + award.payments[..at].sum(payment => payment.amount.units)
    invariant every plot: Int {
      by_owner.values().sum(offer => offer.cents_for(plot))
        == (old by_owner).values().sum(offer => offer.cents_for(plot))
          + if plot == award.plot {
            award.payments[..at].sum(payment => payment.amount.units)
          } else {
            0
          }
    }

    edit offer = by_owner.get_or_insert(owner, Offer { owner, items: [] })
    offer.items.push(Item { plot: award.plot, amount })
  }
}
