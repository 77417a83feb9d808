// Writes a schedule of compensation as CSV, by plot, by owner or by level.
import ./cell_area { CellArea, scaled }
import ./compensation { Award }
import ./offers { Offer }
import ./schedule { Candidate, Costing }
import ./water_report { escape_flag }

pub type Table = plot | owner | level

table headings(by: Table) -> List<Text> {
  :plot  => ["level", "plot", "newly flooded", "newly cut off", "remainder", "bought out", "amount"]
  :owner => ["level", "owner", "amount", "made up of"]
  :level => ["level", "added storage", "plots", "bought out", "newly flooded", "newly cut off", "amount"]
}

pub fn write<E>(candidates: [Candidate], by: Table, area: CellArea, add: fn([u8]) fails E) {
  add("{headings(by).join(",")}\n")
  for Candidate { level, costing } in candidates {
    if costing is some(priced) {
      for row in rows(priced, by, area) { add("{level},{row}\n") }
    } else {
      add("{escape_row(level, by)}\n")
    }
  }
}

// Empty fields follow the flag, so that every row of the CSV has one for each heading.
fn escape_row(level: Int, by: Table) -> Text {
  var fields: List<Text> = ["{level}", escape_flag]
  fields.grow_to(headings(by).size, "")
  fields.join(",")
}

// A level's rows, without their first field.
fn rows(costing: Costing, by: Table, area: CellArea) -> List<Text> {
  match by {
    :plot => costing.awards.map(award => plot_row(award, area))
    :owner => offers.from_costing(costing).map(offer => owner_row(offer))
    :level => [level_row(costing, area)]
  }
}

fn plot_row(award: Award, area: CellArea) -> Text {
  loss = award.loss
  areas = [loss.newly_flooded, loss.newly_cut_off, loss.remainder].map(cells => scaled(cells, area))
  "{award.plot},{areas.join(",")},{if award.is_bought_out { "yes" } else { "no" }},{award.amount}"
}

fn owner_row(offer: Offer) -> Text {
  made_up_of = offer.items.map(item => "{item.amount} for plot {item.plot}").join("; ")
  "{field(offer.owner)},{offer.amount()},{made_up_of}"
}

fn level_row(costing: Costing, area: CellArea) -> Text {
  awards = costing.awards
  storage = scaled(costing.added_storage, area)
  bought_out = awards.count(award => award.is_bought_out)
  flooded = scaled(awards.sum(award => award.loss.newly_flooded), area)
  cut_off = scaled(awards.sum(award => award.loss.newly_cut_off), area)
  "{storage},{awards.size},{bought_out},{flooded},{cut_off},{costing.total}"
}

const needs_quotes = ascii_set(",\"\r\n")

// csv's writer quotes more than this, such as a name that starts with a byte order mark.
fn field(text: Str) -> Text {
  if text.find_in(needs_quotes) is none { return text }
  "\"{text.replace("\"", "\"\"")}\""
}

expect field("=de Wit; O'Hara") == "=de Wit; O'Hara"
expect field("a\rb") == "\"a\rb\"" and field("a\nb") == "\"a\nb\""
