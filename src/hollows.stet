// A hollow is a stretch of ground that's lower than the pass that leads to it. It stays dry until
// water tops that pass, and then fills all at once.
import ./flood { Flood }
import ./grid { Cell }
import ./regions
import ./storage { Storage }

pub data Hollow {
  join_level: Int,
  pass: Cell,
  bottom: Cell,
  storage: Storage,  // What it holds up to its pass, unless it only joins once water escapes.
}

// Lists the hollows that have joined by this level, in the order in which they join. It stops at
// the last ones to join as water starts to escape, since the reservoir can't be known to rise
// further.
pub fn joined_by(flood: Flood, level: Int) -> List<Hollow> {
  heights = flood.site.heights
  highest_held = flood.outlet()?.level
  var is_unlisted = List.filled_by(
    heights.size,
    cell => flood.join_levels[cell] is some(join_level) and heights[cell] < join_level,
  )

  var hollows = List<Hollow>()
  for spill in flood.spills {
    join_level = heights[spill.pass]
    if join_level >= level or (highest_held is some(highest) and join_level > highest) { break }
    cells = regions.remove_region(flood.site.shape, edit is_unlisted, [spill.into])

    // Nothing is left of a hollow that an earlier spill ran into.
    bottom = cells.min_by(cell => (heights[cell], cell)) else continue
    storage: Storage = if highest_held == join_level {
      :escapes
    } else {
      :held(cells.size, cells.sum(cell => i128(join_level) - heights[cell]))
    }

    hollows.push(Hollow { join_level, pass: spill.pass, bottom, storage })
  }

  hollows
}
