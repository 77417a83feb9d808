import ./model
import ./samples { drawn_site, random_site }

test "a hollow adds nothing until water tops its pass, and then fills at once" {
  curve = Curve(Flood(drawn_site(["99999", "9S316", "99999"])))
  expect curve.at(0) == :held(0, 0)
  expect curve.at(3) == :held(1, 3)
  expect curve.at(4) == :held(3, 8)
  expect curve.at(6) == :held(3, 14)
  expect curve.at(each(7, 8, Int.max_value())) == :escapes
}

test "the deepest water has an exact volume" {
  site = drawn_site(["0##0", "#S0#", "0##0"])
  curve = Curve(Flood(Site { ..site, heights: List.filled(12, Int.min_value()) }))
  expect curve.at(Int.max_value()) == :held(2, 36_893_488_147_419_103_230)
}

test "storage and escapes are the model's" (seed: u32) {
  site = random_site(seed, has_gaps: each(false, true))
  curve = Curve(Flood(site))
  for level in -3..19 {
    expected: Storage = if model.stored(site, level) is some((cells, volume)) {
      :held(cells, volume)
    } else {
      :escapes
    }

    expect curve.at(level) == expected
  }
}
