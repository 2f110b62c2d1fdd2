fn minute(n: Int) -> Moment { Moment.epoch() + 1m * n }

fn load(start: Int, end: Int, trays: Trays) -> Load {
  Load { window: Window { start: minute(start), end: minute(end) }, trays }
}

test "loads that only touch, or that never meet, don't add up" {
  loads = [load(10, 20, 3), load(0, 10, 4), load(0, 30, 1)]
  expect peak(loads, minute(0), none) == Peak { at: minute(0), trays: 5 }
  expect peak(loads, minute(10), none) == Peak { at: minute(10), trays: 4 }
  expect peak(loads, minute(30), none).trays == 0
  expect peak([], minute(0), none).trays == 0
}

test "a peak in the middle of a window is found, and one at its end isn't in it" {
  loads = [load(0, 60, 1), load(20, 21, 7)]
  expect peak(loads, minute(0), minute(60)) == Peak { at: minute(20), trays: 8 }
  expect peak(loads, minute(0), minute(20)).trays == 1
}

type Small = Int where 1 <= it <= 12

test "the peak is what counting minute by minute finds" (
  drawn: List<(Small, Small, Small)>,
  from: Small,
  length: Small,
) {
  var trays_by_minute = List.filled(30, 0)
  for (start, minutes, trays) in drawn {
    for at in start..start + minutes { trays_by_minute[at] += trays }
  }

  loads = drawn.map(((start, minutes, trays)) => load(start, start + minutes, trays))
  found = peak(loads, minute(from), minute(from + length))
  expect trays_by_minute[from..from + length].max() == found.trays
}
