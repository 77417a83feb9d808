// How much water a reservoir stores at each level.
import ./flood { Flood, Outlet, join_level_decides }
import ./sites { Site, raising_dries_nothing }

// A volume of 1 is one cell under one unit of height. Any grid's volume fits in an i128.
pub type Storage = held(cells: Size, volume: i128) | escapes

spec fn flooded_cells(site: Site, level: Int) -> Int {
  range_list(0, site.heights.size).count(cell => site.floods(cell, level))
}

pub spec fn water_volume(site: Site, level: Int) -> Int {
  range_list(0, site.heights.size).sum(cell => depth(site, cell, level))
}

spec fn depth(site: Site, cell: Size, level: Int) -> Int {
  if site.floods(cell, level) { level - site.heights[cell] } else { 0 }
}

spec fn is_on_known_ground(site: Site, level: Int) -> Bool {
  every wet in 0..site.heights.size {
    every cell, height in site.heights {
      if site.floods(wet, level) and height == site.no_data {
        cell != wet and (site.is_dam[cell] or not site.shape.share_edge(wet, cell))
      }
    }
  }
}

// A cell of the reservoir's bed.
data Ground { join_level: Int, height: Int }

// The cells under water at any level are a prefix of the bed, so a level takes one binary search.
pub type Curve {
  pub readonly site: ProofOnly<Site>,
  pub readonly outlet: Outlet?,
  bed: List<Ground>,
  height_sums: List<i128>,
}
  claim @bed.sorted((a, b) => a.join_level < b.join_level)
  claim are_height_sums(@bed, @height_sums)
  claim every level: Int { is_bed_at(@site, @bed, level) }
  claim every level: Int {
    @site.escapes(level) == (@outlet is some(outlet) and outlet.level < level)
  }

pub fn Curve.new(flood: Flood) -> Curve {
  claim result.site == flood.site

  var bed = unsorted_bed(flood)
  bed.sort_by_int(ground => ground.join_level)

  height_sums = sum_heights(bed)
  Curve { site: proof_only(flood.site), outlet: flood.outlet(), bed, height_sums }
}

pub fn Curve.at(self, level: Int) -> Storage {
  claim (result is :escapes) == @site.escapes(level)
  claim if result is :held(cells, volume) {
    cells == flooded_cells(@site, level) and volume == water_volume(@site, level)
  }

  // A volume is only given if all the ground under the water was surveyed, and so was all that
  // holds it in, apart from the dam.
  claim if result is :held(_, _) { is_on_known_ground(@site, level) }

  if @outlet is some(outlet) and outlet.level < level { return :escapes }
  cells = @bed.partition_point(ground => ground.join_level < level)
  proof prefix_holds_the_water(@bed, cells, level)
  :held(cells, i128(level) * cells - @height_sums[cells])
}

pub proof fn raising_loses_no_storage(site: Site, level: Int, higher: Int) {
  require level <= higher
  claim 0 <= water_volume(site, level) <= water_volume(site, higher)

  prove every cell in 0..site.heights.size {
    0 <= depth(site, cell, level) <= depth(site, cell, higher)
  } by {
    if site.floods(cell, level) { raising_dries_nothing(site, cell, level, higher) }
  }
}

fn unsorted_bed(flood: Flood) -> List<Ground> {
  claim every level: Int { is_bed_at(flood.site, result, level) }

  var bed = List<Ground>()
  for cell, join in flood.join_levels {
    invariant every level: Int {
      bed.count(ground => ground.join_level < level)
        == range_list(0, cell).count(done => flood.site.floods(done, level))
    }

    invariant every level: Int {
      bed.sum(ground => ground.depth(level))
        == range_list(0, cell).sum(done => depth(flood.site, done, level))
    }

    prove every level: Int {
      flood.site.floods(cell, level) == (join is some(above) and above < level)
    } by {
      join_level_decides(flood, cell, level)
    }

    if join is some(join_level) {
      bed.push(Ground { join_level, height: flood.site.heights[cell] })
    }
  }

  bed
}

fn sum_heights(bed: [Ground]) -> List<i128> {
  claim are_height_sums(bed, result)

  var sums: List<i128> = [0]
  for at, ground in bed { sums.push(sums[at] + ground.height) }

  sums
}

spec fn are_height_sums(bed: [Ground], sums: [i128]) -> Bool {
  sums.size == bed.size + 1
    and every n in 0..=bed.size { sums[n] == bed[..n].sum(ground => ground.height) }
}

spec fn Ground.depth(self, level: Int) -> Int {
  if @join_level < level { level - @height } else { 0 }
}

spec fn is_bed_at(site: Site, bed: [Ground], level: Int) -> Bool {
  bed.count(ground => ground.join_level < level) == flooded_cells(site, level)
    and bed.sum(ground => ground.depth(level)) == water_volume(site, level)
}

proof fn prefix_holds_the_water(bed: [Ground], cells: Int, level: Int) {
  require 0 <= cells <= bed.size
    and every at, ground in bed { (ground.join_level < level) == (at < cells) }
  claim bed.count(ground => ground.join_level < level) == cells
  claim bed.sum(ground => ground.depth(level))
    == level * cells - bed[..cells].sum(ground => ground.height)

  if bed.size > 0 {
    prefix_holds_the_water(bed[..bed.size - 1], min(cells, bed.size - 1), level)
  }
}
