// What raising the reservoir does to each cell of land.
import ./flood { Flood }
import ./grid { Cell }
import ./regions
import ./routes
import ./sites { Site, raising_dries_nothing }

pub data Raising {
  present: Int,  // If the valley is dry today, this is the site's empty level.
  proposed: Int,
  entrances: List<Cell>,  // Land has access if someone can walk to it from one of these.
} where present <= proposed

pub table Fate    | is_flooded: Bool {
  already_flooded | true
  newly_flooded   | true
  keeps_access    | false
  newly_cut_off   | false
  already_cut_off | false
}

pub spec fn dry_ground(site: Site, level: Int) -> [Bool] {
  opaque

  claim result.size == site.heights.size
  claim every cell, is_dry in result { is_dry == not site.floods(cell, level) }

  range_list(0, site.heights.size).map(cell => not site.floods(cell, level))
}

pub spec fn has_access(site: Site, entrances: [Cell], cell: Cell, level: Int) -> Bool {
  regions.is_joined(site.walking(), dry_ground(site, level), entrances, cell)
}

pub spec fn is_fate(site: Site, raising: Raising, cell: Cell, fate: Fate) -> Bool {
  was_flooded = site.floods(cell, raising.present)
  is_flooded = site.floods(cell, raising.proposed)
  had_access = has_access(site, raising.entrances, cell, raising.present)
  keeps_access = has_access(site, raising.entrances, cell, raising.proposed)
  fate.is_flooded == is_flooded
    and (fate == :already_flooded) == was_flooded
    and (fate == :newly_flooded) == (is_flooded and not was_flooded)
    and (fate == :newly_cut_off) == (not is_flooded and had_access and not keeps_access)
    and (fate == :already_cut_off) == (not is_flooded and not had_access)
}

// Each cell's fate, in reading order.
pub spec fn all_fates(site: Site, raising: Raising) -> [Fate] {
  opaque

  claim result.size == site.heights.size
  claim every cell, fate in result { fate == fate_of(site, raising, cell) }

  range_list(0, site.heights.size).map(cell => fate_of(site, raising, cell))
}

spec fn fate_of(site: Site, raising: Raising, cell: Cell) -> Fate {
  if site.floods(cell, raising.present) { return :already_flooded }
  if site.floods(cell, raising.proposed) { return :newly_flooded }
  if not has_access(site, raising.entrances, cell, raising.present) { return :already_cut_off }
  if has_access(site, raising.entrances, cell, raising.proposed) {
    :keeps_access
  } else {
    :newly_cut_off
  }
}

// Both start from the same water and roads.
pub spec fn Raising.is_up_to(self, higher: Raising) -> Bool {
  @present == higher.present
    and @proposed <= higher.proposed
    and every cell: Cell { @entrances.has(cell) == higher.entrances.has(cell) }
}

// A higher level leaves a cell as it was, floods it, or takes its access.
pub spec fn Fate.can_become(self, later: Fate) -> Bool {
  later == self
    or (not @is_flooded and later == :newly_flooded)
    or (self == :keeps_access and later == :newly_cut_off)
}

pub proof fn higher_level_spares_nothing(site: Site, lower: Raising, higher: Raising, cell: Cell) {
  require lower.is_up_to(higher)
  claim fate_of(site, lower, cell).can_become(fate_of(site, higher, cell))

  if site.floods(cell, lower.proposed) {
    raising_dries_nothing(site, cell, lower.proposed, higher.proposed)
  }

  if has_access(site, higher.entrances, cell, higher.proposed) {
    raising_gives_no_access(site, Raising { ..higher, present: lower.proposed }, cell)
  }
}

// So land that's shown as already cut off really has no access after the raising either.
pub proof fn raising_gives_no_access(site: Site, raising: Raising, cell: Cell) {
  require has_access(site, raising.entrances, cell, raising.proposed)
  claim has_access(site, raising.entrances, cell, raising.present)

  was_dry = dry_ground(site, raising.present)
  is_dry = dry_ground(site, raising.proposed)

  // Ground that is dry now was dry before.
  prove every other in 0..is_dry.size {
    if is_dry[other] { was_dry[other] }
  } by {
    if not was_dry[other] {
      raising_dries_nothing(site, other, raising.present, raising.proposed)
    }
  }

  // The path that is dry now was dry before.
  if raising.entrances.first_where(from => routes.has_route(site.walking(), is_dry, from, cell))
      is some(from) {
    routes.opening_keeps_route(site.walking(), is_dry, was_dry, from, cell)
  }
}

// However high the water is, a dam carries access to each of its cells from any that it touches.
pub proof fn dam_is_a_path(site: Site, entrances: [Cell], level: Int, a: Cell, b: Cell) {
  spec here = site.shape.position(a)
  spec there = site.shape.position(b)

  require site.is_dam.get(a) == true and site.is_dam.get(b) == true
  require (here.row - there.row).abs() <= 1 and (here.column - there.column).abs() <= 1
  require has_access(site, entrances, a, level)

  claim has_access(site, entrances, b, level)

  if a != b {
    regions.neighbor_is_joined(site.walking(), dry_ground(site, level), entrances, a, b)
  }
}

pub fn fates(flood: Flood, raising: Raising) -> List<Fate> {
  claim result.size == flood.site.heights.size
  claim every cell, fate in result { is_fate(flood.site, raising, cell, fate) }
  claim result == all_fates(flood.site, raising)

  was_cut_off = cut_off_cells(flood, raising.entrances, raising.present)
  is_cut_off = cut_off_cells(flood, raising.entrances, raising.proposed)

  List.filled_by(is_cut_off.size, cell => {
    if flood.covers(cell, raising.present) { return :already_flooded }
    if flood.covers(cell, raising.proposed) { return :newly_flooded }
    if was_cut_off[cell] { return :already_cut_off }
    if is_cut_off[cell] { :newly_cut_off } else { :keeps_access }
  })
}

// Says for each cell whether it's dry at this level, and has no access.
fn cut_off_cells(flood: Flood, entrances: [Cell], level: Int) -> List<Bool> {
  claim result.size == flood.site.heights.size
  claim every cell, is_cut_off in result {
    is_cut_off
      == (not flood.site.floods(cell, level) and not has_access(flood.site, entrances, cell, level))
  }

  var is_dry = List.filled_by(flood.join_levels.size, cell => not flood.covers(cell, level))
  _ = regions.remove_region(flood.site.walking(), edit is_dry, entrances)
  is_dry
}
