// A slow, plain model, written from the rules in NOTES.md. It calls none of the program's code.
import ./samples { Study }
import ./sites { Site }

// Marks the open sources, and then any open cell beside a marked one, until nothing changes.
pub fn grow(columns: Int, is_open: [Bool], is_source: fn(Int) -> Bool) -> List<Bool> {
  count = is_open.size
  var marked = List.filled_by(count, cell => is_open[cell] and is_source(cell)), changed = true
  while changed {
    changed = false
    for cell in 0..count {
      is_beside = (cell >= columns and marked[cell - columns])
        or (cell + columns < count and marked[cell + columns])
        or (cell % columns > 0 and marked[cell - 1])
        or ((cell + 1) % columns > 0 and marked[cell + 1])
      if is_beside and is_open[cell] and not marked[cell] {
        marked[cell] = true
        changed = true
      }
    }
  }

  marked
}

pub fn wet_cells(site: Site, level: Int) -> List<Bool> {
  is_low =
    List.filled_by(site.heights.size, cell => site.heights[cell] < level and not site.is_dam[cell])
  grow(site.shape.columns, is_low, cell => cell == site.start)
}

pub fn is_outermost(site: Site, cell: Int) -> Bool {
  columns = site.shape.columns
  cell < columns
    or cell >= site.heights.size - columns
    or cell % columns == 0
    or (cell + 1) % columns == 0
}

// The flooded cells and the sum of their depths, or none if water escapes.
pub fn stored(site: Site, level: Int) -> (Int, Int)? {
  var cells = 0, volume = 0
  for cell, is_wet in wet_cells(site, level) {
    if not is_wet { continue }
    if is_outermost(site, cell) { return none }
    cells += 1
    volume += level - site.heights[cell]
  }

  (cells, volume)
}

// Without any roads, the whole rim gives access.
pub fn walkable(site: Site, roads: [Size], level: Int) -> List<Bool> {
  is_dry = wet_cells(site, level).map(is_wet => not is_wet)
  grow(site.shape.columns, is_dry, cell => if roads.is_empty() {
    is_outermost(site, cell)
  } else {
    roads.any(road => road == cell)
  })
}

// For each cell, whether it's wet and whether it has access, before the raising and after it.
data Change {
  was_wet: List<Bool>,
  is_wet: List<Bool>,
  had_access: List<Bool>,
  has_access: List<Bool>,
}

fn change(study: Study) -> Change {
  site = study.site
  present = study.present else Int.min_value()
  Change {
    was_wet: wet_cells(site, present),
    is_wet: wet_cells(site, study.proposed),
    had_access: walkable(site, study.roads, present),
    has_access: walkable(site, study.roads, study.proposed),
  }
}

pub fn storage_row(site: Site, level: Int) -> Text {
  if stored(site, level) is some((cells, volume)) {
    "{level} {cells} {volume}"
  } else {
    "{level} - -"
  }
}

// A row for each plot, and then one for all of them.
pub fn plot_rows(study: Study) -> List<Text> {
  Change { was_wet, is_wet, had_access, has_access } = change(study)
  owners = study.owners
  var names = Set.of(owners).keys().sorted().map(plot => "{plot}")
  names.push("all")
  names.map(name => {
    cells = List
      .filled_by(owners.size, cell => cell)
      .filter(cell => name == "all" or name == "{owners[cell]}")
    counts = [
      cells.size,
      cells.count(cell => is_wet[cell]),
      cells.count(cell => not is_wet[cell]),
      cells.count(cell => is_wet[cell] and not was_wet[cell]),
      cells.count(cell => not is_wet[cell] and had_access[cell] and not has_access[cell]),
      cells.count(cell => not is_wet[cell] and not had_access[cell]),
    ]

    "{name} {counts.map(count => "{count}").join(" ")}"
  })
}

pub fn map_rows(study: Study) -> List<Text> {
  Change { was_wet, is_wet, had_access, has_access } = change(study)
  symbols = List.filled_by(is_wet.size, cell => {
    if study.site.is_dam[cell] { return "#" }
    if is_wet[cell] and is_outermost(study.site, cell) { return "!" }
    if is_wet[cell] {
      return if was_wet[cell] { "~" } else { "+" }
    }

    if has_access[cell] { "." } else if had_access[cell] { "X" } else { "o" }
  })

  symbols.chunks(study.site.shape.columns).map(row => row.join(" "))
}
