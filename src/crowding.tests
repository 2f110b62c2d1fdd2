import ./schedule { Trays }

fn second(n: Int) -> Moment { Moment.epoch() + 1s * n }

fn load(start: Int, end: Int, trays: Trays) -> Load {
  Load { window: Window { start: second(start), end: second(end) }, trays }
}

test "loads only crowd a station where they overlap, and not where they touch" {
  crowding = Crowding([load(10, 20, 3), load(0, 10, 4), load(19, 30, 2)], 4)
  expect crowding.is_clear(second(-5), second(19)) and crowding.is_clear(second(20), second(99))
  expect not crowding.is_clear(second(0), second(19) + 1us)
  expect not crowding.is_clear(second(20) - 1us, second(99))
}

test "a station that's too small is never clear, even when it's empty" {
  expect Crowding([], 0).is_clear(second(0), second(1))
  expect not Crowding([], -1).is_clear(second(0), second(1))
}

type Small = Int where 1 <= it <= 12

test "a station is clear just when counting second by second says so" (
  drawn: List<(Small, Small, Small)>,
  limit: Small,
) {
  var trays_by_second = List.filled(25, 0)
  for (start, seconds, trays) in drawn {
    for at in start..start + seconds { trays_by_second[at] += trays }
  }

  loads = drawn.map(((start, seconds, trays)) => load(start, start + seconds, trays))
  crowding = Crowding(loads, limit)
  for from in 0..25 {
    for until in from..25 {
      is_clear = trays_by_second[from..until].all(trays => trays <= limit)
      expect crowding.is_clear(second(from), second(until)) == is_clear
    }
  }
}
