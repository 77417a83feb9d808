// A slow, plain model, written from the rules in README.md and NOTES.md. It calls none of the
// program's code.
import ./samples { Pricing, Study }
import ./sites { Site }

// Marks the open sources, and then any open cell beside a marked one, until nothing changes. Two
// cells of the path need only touch at a corner.
fn grow(columns: Int, path: [Int], is_open: [Bool], is_source: fn(Int) -> Bool) -> List<Bool> {
  count = is_open.size
  var marked = List.filled_by(count, cell => is_open[cell] and is_source(cell)), changed = true
  while changed {
    changed = false
    for cell in 0..count {
      is_beside = (cell >= columns and marked[cell - columns])
        or (cell + columns < count and marked[cell + columns])
        or (cell % columns > 0 and marked[cell - 1])
        or ((cell + 1) % columns > 0 and marked[cell + 1])
        or (path.has(cell)
          and path.any(other => marked[other] and share_corner(columns, cell, other)))
      if is_beside and is_open[cell] and not marked[cell] {
        marked[cell] = true
        changed = true
      }
    }
  }

  marked
}

fn is_gap(site: Site, cell: Int) -> Bool {
  not site.is_dam[cell] and site.heights[cell] == site.no_data
}

pub fn wet_cells(site: Site, level: Int) -> List<Bool> {
  is_low = List.filled_by(
    site.heights.size,
    cell => site.heights[cell] < level and not site.is_dam[cell] and not is_gap(site, cell),
  )
  grow(site.shape.columns, [], is_low, cell => cell == site.start)
}

pub fn is_outermost(site: Site, cell: Int) -> Bool {
  columns = site.shape.columns
  cell < columns
    or cell >= site.heights.size - columns
    or cell % columns == 0
    or (cell + 1) % columns == 0
}

fn is_exit(site: Site, cell: Int) -> Bool {
  columns = site.shape.columns
  is_outermost(site, cell)
    or [cell - columns, cell - 1, cell + 1, cell + columns].any(side => is_gap(site, side))
}

// The flooded cells and the sum of their depths, or none if water escapes.
pub fn stored(site: Site, level: Int) -> (Int, Int)? {
  var cells = 0, volume = 0
  for cell, is_wet in wet_cells(site, level) {
    if not is_wet { continue }
    if is_exit(site, cell) { return none }
    cells += 1
    volume += level - site.heights[cell]
  }

  (cells, volume)
}

fn dam_cells(site: Site) -> List<Int> {
  List.filled_by(site.is_dam.size, cell => cell).filter(cell => site.is_dam[cell])
}

// Without any roads, the whole rim gives access.
pub fn walkable(site: Site, roads: [Size], level: Int) -> List<Bool> {
  is_dry = wet_cells(site, level).map(is_wet => not is_wet)
  grow(site.shape.columns, dam_cells(site), is_dry, cell => if roads.is_empty() {
    is_outermost(site, cell)
  } else {
    roads.any(road => road == cell)
  })
}

// For each cell, whether it's wet and whether it has access, before the raising and after it.
data Change {
  was_wet: List<Bool>,
  is_wet: List<Bool>,
  had_access: List<Bool>,
  has_access: List<Bool>,
}

fn change(study: Study) -> Change {
  site = study.site
  present = study.present else Int.min_value()
  Change {
    was_wet: wet_cells(site, present),
    is_wet: wet_cells(site, study.proposed),
    had_access: walkable(site, study.roads, present),
    has_access: walkable(site, study.roads, study.proposed),
  }
}

// For each cell, the highest level at which it's dry. All of a sample's heights are in -9..30.
pub fn last_dry_levels(site: Site) -> List<Int?> {
  var levels: List<Int?> = List.filled(site.heights.size, none)
  for level in reverse -9..30 {
    for cell, is_wet in wet_cells(site, level + 1) {
      if is_wet { levels[cell] = level }
    }
  }

  levels
}

// This is none if water escapes at no level.
pub fn escape_notice(site: Site) -> Text? {
  var exits = List<(Int, Int, Int)>()
  for cell, join in last_dry_levels(site) {
    if join is some(level) and is_exit(site, cell) { exits.push((level, site.heights[cell], cell)) }
  }

  (level, _, cell) = try exits.sorted().first()
  "Above level {level}, water escapes the surveyed grid at {name_of(site, cell)}."
}

pub fn summary(study: Study) -> List<Text> {
  [
    "Present level: {study.present.map(level => "{level}") else "none"}",
    "Proposed level: {study.proposed}",
    "Area of one cell: {study.cell_area}",
    escape_notice(study.site) else "The dam encloses the water, so it escapes at no level.",
  ]
}

pub fn storage_rows(study: Study) -> List<Text> {
  area = study.cell_area
  var rows = List<Text>()
  for level in study.site.heights[study.site.start] + 1..=study.proposed {
    if level % study.step != 0 and study.present != level and study.proposed != level { continue }
    figures = stored(study.site, level)
    var notes = List<Str>()
    if figures is none { notes.push(" ESCAPES") }
    if study.present == level { notes.push(" present") }
    if study.proposed == level { notes.push(" proposed") }
    rows.push(
      "{level} {figures.map(((cells, volume)) => "{cells * area} {volume * area}") else "- -"}{notes.join(",")}"
    )
  }

  rows
}

// A row for each plot, and then one for all of them.
pub fn plot_rows(study: Study) -> List<Text> {
  Change { was_wet, is_wet, had_access, has_access } = change(study)
  plots = study.plots
  var names = Set.of(plots).keys().sorted().map(plot => "{plot}")
  names.push("all")
  names.map(name => {
    cells = List
      .filled_by(plots.size, cell => cell)
      .filter(cell => name == "all" or name == "{plots[cell]}")
    counts = [
      cells.size,
      cells.count(cell => is_wet[cell]),
      cells.count(cell => not is_wet[cell]),
      cells.count(cell => is_wet[cell] and not was_wet[cell]),
      cells.count(cell => not is_wet[cell] and had_access[cell] and not has_access[cell]),
      cells.count(cell => not is_wet[cell] and not had_access[cell]),
    ]

    "{name} {counts.map(count => "{count * study.cell_area}").join(" ")}"
  })
}

// The marked cells that are joined, with the groups and their cells in reading order.
fn groups(columns: Int, path: [Int], is_marked: [Bool]) -> List<List<Int>> {
  var found = List<List<Int>>()
  for first, is_member in is_marked {
    if not is_member or found.any(group => group.has(first)) { continue }
    is_joined = grow(columns, path, is_marked, cell => cell == first)
    found.push(List.filled_by(is_marked.size, cell => cell).filter(cell => is_joined[cell]))
  }

  found
}

fn name_of(site: Site, cell: Int) -> Text {
  "{cell / site.shape.columns + 1},{cell % site.shape.columns + 1}"
}

pub fn piece_rows(study: Study) -> List<Text> {
  Change { is_wet, had_access, has_access, .. } = change(study)
  is_cut_off = List.filled_by(
    is_wet.size,
    cell => not is_wet[cell] and had_access[cell] and not has_access[cell],
  )
  groups(study.site.shape.columns, dam_cells(study.site), is_cut_off).map(cells => {
    plots = cells.map(cell => study.plots[cell])
    shares = Set.of(plots)
      .keys()
      .sorted()
      .map(plot => "{plots.count(number => number == plot) * study.cell_area} of plot {plot}")
    "{name_of(study.site, cells[0])} {cells.size * study.cell_area} {shares.join(", ")}"
  })
}

fn share_edge(columns: Int, a: Int, b: Int) -> Bool {
  (a / columns - b / columns).abs() + (a % columns - b % columns).abs() == 1
}

fn share_corner(columns: Int, a: Int, b: Int) -> Bool {
  (a / columns - b / columns).abs() == 1 and (a % columns - b % columns).abs() == 1
}

// The flood takes one cell at a time: of those beside it, the lowest, where all that are under its
// surface count as equal, and then the first in reading order.
fn flooding_order(site: Site) -> List<Int> {
  columns = site.shape.columns
  var order = List<Int>(), shore: List<Int> = [site.start], surface = site.heights[site.start]
  while shore.min_by(cell => (max(surface, site.heights[cell]), cell)) is some(lowest) {
    cell = copy lowest
    surface = max(surface, site.heights[cell])
    order.push(cell)
    shore.retain(other => other != cell)
    for next, is_dam in site.is_dam {
      if share_edge(columns, cell, next)
          and not is_dam
          and not is_gap(site, next)
          and not order.has(next) {
        shore.push_unique(next)
      }
    }
  }

  order
}

// A hollow is ground that floods as soon as water is above a level, though it's below that level.
pub fn hollow_rows(study: Study) -> List<Text> {
  Study { site, proposed, cell_area, .. } = study
  columns = site.shape.columns
  order = flooding_order(site)
  var rows = List<Text>()
  for level in site.heights[site.start]..proposed {
    if stored(site, level) is none { break }
    was_wet = wet_cells(site, level)
    is_wet = wet_cells(site, level + 1)
    is_hollow = List.filled_by(
      is_wet.size,
      cell => is_wet[cell] and not was_wet[cell] and site.heights[cell] < level,
    )
    var unlisted = groups(columns, [], is_hollow)
    for pass in order {
      for side in [pass - columns, pass - 1, pass + 1, pass + columns] {
        if not share_edge(columns, pass, side) { continue }
        cells = unlisted.remove(unlisted.find_where(group => group.has(side)) else continue)
        bottom = cells.min_by(cell => site.heights[cell]) else panic("a group has a cell")
        figures = if stored(site, level + 1) is none {
          "- - ESCAPES"
        } else {
          "{cells.size * cell_area} {cells.sum(cell => level - site.heights[cell]) * cell_area}"
        }

        rows.push("{level} {name_of(site, pass)} {name_of(site, bottom)} {figures}")
      }
    }
  }

  rows
}

pub fn map_rows(study: Study) -> List<Text> {
  Change { was_wet, is_wet, had_access, has_access } = change(study)
  symbols = List.filled_by(is_wet.size, cell => {
    if study.site.is_dam[cell] { return "#" }
    if is_wet[cell] and is_exit(study.site, cell) { return "!" }
    if is_wet[cell] {
      return if was_wet[cell] { "~" } else { "+" }
    }

    if has_access[cell] { "." } else if had_access[cell] { "X" } else { "o" }
  })

  symbols.chunks(study.site.shape.columns).map(row => row.join(" "))
}

pub fn join_rows(site: Site) -> List<Text> {
  var labels = List<Text>()
  for cell, join in last_dry_levels(site) {
    labels.push(
      if site.is_dam[cell] {
        "#"
      } else if is_gap(site, cell) {
        "?"
      } else {
        join.map(level => "{level}") else "-"
      }
    )
  }

  labels.chunks(site.shape.columns).map(row => row.join(" "))
}

// An affected plot, with its areas in the user's units.
pub data Bill { plot: Int, flooded: Int, cut_off: Int, remainder: Int, is_bought: Bool, cents: Int }

pub fn bills(study: Study, pricing: Pricing) -> List<Bill> {
  Change { was_wet, is_wet, had_access, has_access } = change(study)
  Set.of(study.plots).keys().sorted().filter_map(plot => {
    cells = List.filled_by(is_wet.size, cell => cell).filter(cell => study.plots[cell] == plot)
    flooded = study.cell_area * cells.count(cell => is_wet[cell] and not was_wet[cell])
    cut_off = study.cell_area
      * cells.count(cell => not is_wet[cell] and had_access[cell] and not has_access[cell])
    if flooded + cut_off == 0 { return none }
    remainder = study.cell_area * cells.count(cell => has_access[cell])
    rate = pricing.entries.filter(entry => entry.plot == plot)[0].rate
    is_bought = remainder < pricing.min_remainder
    millionths = flooded * rate * 100 + cut_off * rate * pricing.percent
    unbought = (millionths + 5000) / 10_000 + pricing.fencing_cents
    buyout = (study.cell_area * cells.count(cell => not was_wet[cell]) * rate + 50) / 100
    cents = if is_bought and buyout > unbought { buyout } else { unbought }
    Bill { plot, flooded, cut_off, remainder, is_bought, cents }
  })
}

// An owner gets a leftover cent if there are more of those than owners with a better claim to one.
fn share_of(bill: Bill, pricing: Pricing, owner: Str) -> Int? {
  entries = pricing.entries.filter(entry => entry.plot == bill.plot)
  line = try entries.find_where(entry => entry.owner == owner)
  whole = entries.sum(entry => entry.parts)
  floors = entries.map(entry => bill.cents * entry.parts / whole)
  lost = entries.map(entry => bill.cents * entry.parts % whole)
  ahead = lost[..line].count(other => other >= lost[line])
    + lost[line..].count(other => other > lost[line])
  floors[line] + Int(ahead < bill.cents - floors.sum())
}

pub fn money(cents: Int) -> Text { "{cents / 100}.{(cents % 100).zero_pad(2)}" }

fn owner_rows(owed: [Bill], pricing: Pricing) -> List<Text> {
  names = Set.of(pricing.entries.map(entry => entry.owner)).keys()
  names.sorted_by(name => name.bytes).filter_map(name => {
    items = owed.filter_map(bill => (bill.plot, try share_of(bill, pricing, name)))
    if items.is_empty() { return none }
    field = if name.has(',') or name.has('"') { "\"{name.replace("\"", "\"\"")}\"" } else { name }
    made_up_of = items.map(((plot, cents)) => "{money(cents)} for plot {plot}").join("; ")
    "{field},{money(items.sum(item => item.1))},{made_up_of}"
  })
}

// The rows of the table that `--by` names, for the study's proposed level.
pub fn schedule_rows(study: Study, pricing: Pricing, by: Str) -> List<Text> {
  (_, volume) = stored(study.site, study.proposed)
    else return [if by == "owner" { "ESCAPES,," } else { "ESCAPES,,,,," }]

  owed = bills(study, pricing)
  if by == "owner" { return owner_rows(owed, pricing) }
  if by == "plot" {
    return owed.map(bill => {
      bought = if bill.is_bought { "yes" } else { "no" }
      "{bill.plot},{bill.flooded},{bill.cut_off},{bill.remainder},{bought},{money(bill.cents)}"
    })
  }

  (_, present_volume) = stored(study.site, study.present else Int.min_value())
    else panic("the present level is held too")
  figures = [
    (volume - present_volume) * study.cell_area,
    owed.size,
    owed.count(bill => bill.is_bought),
    owed.sum(bill => bill.flooded),
    owed.sum(bill => bill.cut_off),
  ]
  ["{figures.map(figure => "{figure}").join(",")},{money(owed.sum(bill => bill.cents))}"]
}

// The heading is line 1, and each entry takes one line.
pub fn register_warning(study: Study, pricing: Pricing) -> Text {
  first = pricing.entries.find_where(entry => not study.plots.has(entry.plot)) else return ""
  count = pricing.entries.count(entry => not study.plots.has(entry.plot))
  "floodledger: warning: the register has {count} {if count == 1 { "line" } else { "lines" }} "
    + "whose plot isn't in the grid. "
    + "The first is line {first + 2}, for plot {pricing.entries[first].plot}.\n"
}

pub fn road_warning(study: Study, levels: [Int]) -> Text {
  if study.roads.is_empty() { return "" }
  for level in levels.sorted() {
    is_wet = wet_cells(study.site, level)
    if study.roads.all(road => is_wet[road]) and stored(study.site, level) is not none {
      return "floodledger: warning: level {level} floods every --access cell, "
        + "so all dry land counts as cut off.\n"
    }
  }

  ""
}
