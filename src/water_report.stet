// The part of the report that's about the water: its levels, its storage and the hollows.
import ./cell_area { CellArea, scaled }
import ./columns { Columns }
import ./flood { Flood, Outlet }
import ./grid { Shape }
import ./hollows
import ./land { Raising }
import ./storage { Curve, Storage }

pub type Step = Int where it >= 1

pub const escape_flag = "ESCAPES"

pub fn write_summary<E>(
  flood: Flood,
  present: Int?,
  proposed: Int,
  area: CellArea,
  add: fn([u8]) fails E,
) {
  add("Present level: {present.map(level => "{level}") else "none"}\n")
  add("Proposed level: {proposed}\n")
  add("Area of one cell: {scaled(1, area)}\n")
  if flood.outlet() is some(outlet) {
    add("{escape_notice(flood.site.shape, outlet)}\n")
  } else {
    add("The dam encloses the water, so it escapes at no level.\n")
  }
}

pub fn escape_notice(shape: Shape, outlet: Outlet) -> Text {
  "Above level {outlet.level}, water escapes the surveyed grid at {shape.position(outlet.cell)}."
}

const storage_headings: List<Text> = ["level", "area", "volume"]

// This table has no limit on its rows, so each is printed at once, with no pass to measure them.
pub fn write_storage<E>(
  flood: Flood,
  raising: Raising,
  step: Step,
  area: CellArea,
  add: fn([u8]) fails E,
) {
  curve = Curve(flood)
  table = storage_columns(curve, flood.site.empty_level(), raising.proposed, area)
  add("\nStorage by level\n{table.line(storage_headings)}")
  var level = flood.site.empty_level()
  while level < raising.proposed {
    level = next_level(level, raising, step)
    stored = curve.at(level)
    var notes = List<Str>()
    if stored is :escapes { notes.push(escape_flag) }
    if level == raising.present { notes.push("present") }
    if level == raising.proposed { notes.push("proposed") }
    add(table.line(storage_row(level, stored, area), notes.join(", ")))
  }
}

// No row is wider than those of three levels. The longest level is at one end of the range, and the
// area and the volume only grow until water escapes.
fn storage_columns(curve: Curve, lowest: Int, highest: Int, area: CellArea) -> Columns {
  highest_held = min(curve.outlet?.level else highest, highest)
  var table = Columns(storage_headings)
  for level in [lowest, highest_held, highest] {
    table.widen_for(storage_row(level, curve.at(level), area))
  }

  table
}

fn storage_row(level: Int, stored: Storage, area: CellArea) -> List<Text> {
  ["{level}"] + area_and_volume(stored, area)
}

// The table has the multiples of the step, and always the present and the proposed level.
fn next_level(level: Int, raising: Raising, step: Step) -> Int {
  require level < raising.proposed
  claim level < result <= min(level + step, raising.proposed)
  claim not (level < raising.present < result)

  next_multiple = i128(level) - level.floor_mod(step) + step
  next_named = if level < raising.present { raising.present } else { raising.proposed }
  Int(min(next_multiple, next_named))
}

pub fn write_hollows<E>(flood: Flood, level: Int, area: CellArea, add: fn([u8]) fails E) {
  add("\nHollows, in the order they join\n")
  joined = hollows.joined_by(flood, level)
  columns.write_table(
    ["above level", "pass", "bottom", "area", "volume"],
    add_row => {
      for hollow in joined { add_row(hollow_row(flood, hollow, area)) }
    },
    note: at => if joined[at].storage is :escapes { escape_flag } else { "" },
    add,
  )
}

fn hollow_row(flood: Flood, hollow: hollows.Hollow, area: CellArea) -> List<Text> {
  shape = flood.site.shape
  ["{hollow.join_level}", "{shape.position(hollow.pass)}", "{shape.position(hollow.bottom)}"]
    + area_and_volume(hollow.storage, area)
}

fn area_and_volume(stored: Storage, area: CellArea) -> List<Text> {
  match stored {
    :held(cells, volume) => [scaled(cells, area), scaled(volume, area)]
    :escapes => ["-", "-"]
  }
}
