import ./model
import ./samples { drawn_site, random_site }

fn chain() -> Flood {
  Flood(drawn_site(["99999999999", "9S321526080", "99999999099"]))
}

test "hollows are listed as they join, up to the one that lets water escape" {
  expect joined_by(chain(), 20) == [
    Hollow { join_level: 3, pass: 13, bottom: 15, storage: :held(2, 3) },
    Hollow { join_level: 5, pass: 16, bottom: 17, storage: :held(1, 3) },
    Hollow { join_level: 6, pass: 18, bottom: 19, storage: :escapes },
  ]
}

test "a hollow hasn't joined while water is level with its pass" {
  expect joined_by(chain(), 3).is_empty()
  expect joined_by(chain(), 4).size == 1
}

test "a hollow's pass is on the side that the water comes from" {
  hollows = joined_by(Flood(drawn_site(["999999", "9414S9", "999999"])), 5)
  expect hollows.map(hollow => hollow.pass) == [9]
}

test "a hollow with two passes is listed once" {
  hollows = joined_by(Flood(drawn_site(["99999", "9S419", "90429", "99999"])), 5)
  expect hollows == [Hollow { join_level: 4, pass: 7, bottom: 8, storage: :held(2, 5) }]
}

test "hollows behind one pass are listed by its sides" {
  hollows = joined_by(Flood(drawn_site(["99999", "99S99", "91429", "99399", "99999"])), 5)
  expect hollows.map(hollow => hollow.bottom) == [11, 13, 17]
}

test "a hollow that only joins after water has escaped isn't listed" {
  expect joined_by(Flood(drawn_site(["99999", "3S419", "99999"])), 9).is_empty()
}

test "a hollow beside an unsurveyed cell gets no figures" {
  expect joined_by(Flood(drawn_site(["999999", "9S41?9", "999999"])), 9)
    == [Hollow { join_level: 4, pass: 8, bottom: 9, storage: :escapes }]
}

test "storage grows by a layer of water, and by the hollows that join" (seed: u32) {
  site = random_site(seed, has_gaps: each(false, true))
  hollows = joined_by(Flood(site), 19)
  for level in -3..18 {
    (cells, volume) = model.stored(site, level + 1) else break
    (_, volume_before) = model.stored(site, level) else panic("a lower level is held too")
    filled = hollows.sum(
      hollow => if hollow.join_level == level and hollow.storage is :held(_, held) {
        held
      } else {
        0
      }
    )
    expect volume == volume_before + cells + filled
  }
}
