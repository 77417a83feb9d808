import ./model
import ./samples { drawn_site, random_site }

fn joins(rows: [Str]) -> List<Text> {
  levels = Flood(drawn_site(rows)).join_levels.map(join => join.map(level => "{level}") else "-")
  levels.chunks(rows[0].size).map(row => row.join(""))
}

test "low ground behind a ridge joins at the height of the ridge" {
  expect joins(["S152731"]) == ["0155777"]
}

test "water takes the lowest pass, however far round it is" {
  expect joins(["S91", "292", "131"]) == ["093", "293", "233"]
}

test "water doesn't pass through a corner" { expect joins(["S5", "60"]) == ["05", "65"] }

test "the dam, and land that it shuts off, never join" {
  expect joins(["S1#", "2#0", "#00"]) == ["01-", "2--", "---"]
}

test "ground below the start joins with it" {
  site = drawn_site(["S00"])
  expect Flood(Site { ..site, heights: [-3, -8, -1] }).join_levels == [-3, -3, -1]
}

test "a spill is recorded where water runs down from a pass" {
  expect Flood(drawn_site(["S3217"])).spills == [Spill { pass: 1, into: 2 }]
}

test "the flooded cells are the model's" (seed: u32) {
  flood = Flood(random_site(seed, has_gaps: each(false, true)))
  for level in -3..19 {
    for cell, is_wet in model.wet_cells(flood.site, level) {
      expect flood.covers(cell, level) == is_wet
    }
  }
}

test "the outlet is the lowest of the rim cells that join first" {
  expect Flood(drawn_site(["99949", "9S421", "99999"])).outlet() == Outlet { cell: 9, level: 4 }
}

test "a start on the rim is its own outlet, and a ring of dam has none" {
  expect Flood(drawn_site(["S9", "99"])).outlet() == Outlet { cell: 0, level: 0 }
  expect Flood(drawn_site(["0#0", "#S#", "0#0"])).outlet() is none
}

test "no water passes through an unsurveyed cell" { expect joins(["S1?0"]) == ["01--"] }

test "water escapes at an unsurveyed cell's edge, and not at its corner" {
  expect Flood(drawn_site(["99999", "9S599", "96?99", "99999"])).outlet()
    == Outlet { cell: 7, level: 5 }
}

test "a cell beside an unsurveyed one ties with rim cells by height, and then by reading order" {
  expect Flood(drawn_site(["994999", "9S43?9", "999999"])).outlet() == Outlet { cell: 9, level: 4 }
  expect Flood(drawn_site(["993999", "9S43?9", "999999"])).outlet() == Outlet { cell: 2, level: 4 }
  expect Flood(drawn_site(["999999", "9S43?9", "993999"])).outlet() == Outlet { cell: 9, level: 4 }
}
