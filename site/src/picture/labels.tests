import ./island { Island }

type DistrictCount = Int where 1 <= it <= 12

test "a number stays by its own town" (seed: u16, count: DistrictCount) {
  land = Island(seed, count)
  towns = List.filled_by(count, district => land.town(district))
  for district, spot in number_spots(towns) { expect spot.distance(towns[district]) < 30.0 }
}

test "a number makes way for one that's already there" {
  towns = [Point { x: 100.0, y: 100.0 }, Point { x: 110.0, y: 105.0 }]
  expect number_spots(towns) == [Point { x: 100.0, y: 100.0 }, Point { x: 110.0, y: 130.0 }]
}

fn square(left: F64, top: F64) -> Bounds {
  Bounds { left, top, right: left + 10.0, bottom: top + 10.0 }
}

test "names fit if none touches another or leaves the tray" {
  tray = Bounds { left: 0.0, top: 0.0, right: 50.0, bottom: 50.0 }
  for (left, top) in [(9.0, 20.0), (31.0, 20.0), (20.0, 9.0), (20.0, 31.0), (40.0, 40.0)] {
    expect all_fit([square(20.0, 20.0), square(0.0, 0.0), square(left, top)], tray)
  }

  touching = [(10.0, 20.0), (30.0, 20.0), (20.0, 10.0), (20.0, 30.0), (22.0, 22.0)]
  outside = [(-1.0, 40.0), (41.0, 40.0), (40.0, -1.0), (40.0, 41.0)]
  for (left, top) in touching[..] + outside {
    expect not all_fit([square(20.0, 20.0), square(0.0, 0.0), square(left, top)], tray)
  }
}
