import ./dam
import ./grid { Position, Shape }
import ./model
import ./samples { drawn_site, random_site }

// The hill is cell 12, and the neck of land that leads to it is cell 13.
fn lake_with_hill() -> Flood {
  Flood(drawn_site(["99999", "9S009", "90729", "90009", "99999"]))
}

fn hill_and_neck(present: Int, proposed: Int, entrances: [Cell]) -> List<Fate> {
  fates(lake_with_hill(), Raising { present, proposed, entrances })[12..14]
}

test "a hill is cut off when the neck of land that leads to it floods" {
  expect hill_and_neck(1, 2, [0]) == [:keeps_access, :keeps_access]
  expect hill_and_neck(2, 3, [0]) == [:newly_cut_off, :newly_flooded]
}

test "an old island isn't newly cut off, and nor is a drowned one" {
  expect hill_and_neck(3, 4, [0]) == [:already_cut_off, :already_flooded]
  expect hill_and_neck(2, 8, [0]) == [:newly_flooded, :newly_flooded]
}

test "any entrance gives access, until it's flooded" {
  expect hill_and_neck(2, 3, [0, 12]) == [:keeps_access, :newly_flooded]
  expect hill_and_neck(2, 3, [13]) == [:newly_cut_off, :newly_flooded]
}

test "the dam can be walked on" {
  flood = Flood(drawn_site(["99999", "9S009", "907#9", "90009", "99999"]))
  raising = Raising { present: 0, proposed: 5, entrances: flood.site.shape.rim() }
  expect fates(flood, raising)[12..14] == [:keeps_access, :keeps_access]
}

test "an unsurveyed cell can be walked on or cut off, and gives no access" {
  for (row, fate) in [("9007?9", Fate.keeps_access), ("907?09", Fate.newly_cut_off)] {
    flood = Flood(drawn_site(["999999", "9S0009", row, "900009", "999999"]))
    raising = Raising { present: 0, proposed: 5, entrances: flood.site.shape.rim() }
    expect fates(flood, raising)[15] == fate
  }
}

type Coordinate = Int where 1 <= it <= 9

test "all of a dam has access from a road on it, at any angle and round any bend" (
  ends: [(Coordinate, Coordinate); 3],
) {
  shape = Shape { rows: 10, columns: 9 }
  points = ends.map(((row, column)) => Position { row, column })
  is_dam = dam.footprint(shape, [dam.Line { points }])
  flood = Flood(Site { shape, heights: List.filled(90, 0), is_dam, start: 89 })
  raising = Raising { present: 0, proposed: 1, entrances: [shape.cell_at(points[0])] }
  for cell, fate in fates(flood, raising) {
    if is_dam[cell] { expect fate == :keeps_access }
  }
}

test "newly cut off land is the model's" (seed: u32) {
  site = random_site(seed, has_gaps: each(false, true))
  flood = Flood(site)
  for present in -2..6 {
    raising = Raising { present, proposed: present + 1 + seed % 3, entrances: site.shape.rim() }
    is_wet = model.wet_cells(site, raising.proposed)
    had_access = model.walkable(site, [], present)
    keeps_access = model.walkable(site, [], raising.proposed)
    for cell, fate in fates(flood, raising) {
      expect (fate == :newly_cut_off)
        == (had_access[cell] and not keeps_access[cell] and not is_wet[cell])
    }
  }
}

test "generated sites often have land to cut off" {
  var with_islands = 0
  for seed in 0..200 {
    site = random_site(u32(seed))
    raising = Raising { present: -2, proposed: 4, entrances: site.shape.rim() }
    if fates(Flood(site), raising).has(:newly_cut_off) and not Flood(site).escapes(4) {
      with_islands += 1
    }
  }

  expect with_islands >= 20
}
