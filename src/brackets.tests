type Count = Int where 1 <= it <= 5000

fn size_of(count: Size, run_count: Int, runs_an_entry: Int) -> Size {
  48 * count + (run_count + runs_an_entry * count) * (u64(count - 1).bit_width() + 3) / 8
}

test "there's nothing to try if the fewest entries alone don't fit" {
  expect begin(3 * 48 - 1, 48, fewest: 3, first: 19) is none
  expect begin(3 * 48, 48, fewest: 3, first: 19)?.count == 3
}

test "a search soon finds all but a 64th of the entries that there's room to add" (
  fewest: Count,
  room: Count,
  run_count: u16,
  runs_an_entry: u8,
) {
  space = size_of(fewest + room, run_count, runs_an_entry) - 1
  var next = begin(space, 48, fewest, fewest + 16), most = 0, tries = 0
  while next is some(bracket) {
    bytes = size_of(bracket.count, run_count, runs_an_entry)
    if bytes <= space { most = max(most, bracket.count) }
    next = bracket.after(bytes)
    tries += 1
  }

  expect most >= fewest + room - 1 - room / 64
  expect tries <= 16
}

test "a search ends soon when the exact file is a byte too large, and more entries change nothing" {
  space = size_of(3000, 60_000, 100) - 1
  var next = begin(space, 48, 1, 20_000), tries = 0
  while next is some(bracket) {
    next = bracket.after(size_of(min(bracket.count, 3000), 60_000, 100))
    tries += 1
  }

  expect tries <= 16
}
