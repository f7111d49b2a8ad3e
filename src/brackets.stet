// Looks for the most entries that fit a space, when a file's size is only known by making it.
// That's slow, so this homes in with few tries. No rule about the packed file rests on it.

// Guesses can creep where the size hardly changes, so later tries halve what's left instead.
const most_guesses = 4

type Try { count: Size, bytes: Size }

// The numbers of entries that may yet be the most that fit. Each try narrows it.
pub type Bracket {
  pub readonly count: Size,  // This is the number of entries to try now.
  pub readonly fewest: Size,
  low: Size,  // The counts from `low` to `high` are still worth a try.
  high: Size,
  space: Size,
  entry_size: Size,
  last: Try? = none,
  tries: Size = 0,
} where 1 <= fewest <= low <= count <= high

// Returns none if even the fewest entries would take more than the space.
pub fn begin(space: Size, entry_size: Size, fewest: Size, first: Size) -> Bracket? {
  require 1 <= fewest <= first

  high = space / entry_size
  if high < fewest { return none }
  Bracket { count: min(first, high), fewest, low: fewest, high, space, entry_size }
}

// Takes the size of the file that has `count` entries. Returns none if there's little more to gain.
pub fn Bracket.after(self, bytes: Size) -> Bracket? {
  // Each try leaves fewer counts, so the tries come to an end.
  claim if result is some(next) {
    next.high - next.low < @high - @low and next.fewest == @fewest
  }

  spare = @space - bytes
  (low, high) = if spare >= 0 {
    (@count + 1, min(@high, @count + spare / @entry_size))
  } else {
    (@low, @count - 1)
  }

  if high - low < (low - @fewest) / 64 { return none }

  // An entry costs its own bytes, and those of the runs that it breaks up. Aiming just short of the
  // space keeps the tries from creeping up on it from above.
  cost = max(@last.map(last => (bytes - last.bytes) / (@count - last.count)) else 0, @entry_size)
  guess = @count + spare.floor_div(cost) - (@count - @fewest) / 256
  count = if @tries < most_guesses and low <= guess <= high { guess } else { (low + high) / 2 }
  Bracket {
    ..self,
    count: nearby_power(count, low) else count,
    low,
    high,
    last: Try { count: @count, bytes },
    tries: @tries + 1,
  }
}

// One entry past a power of two widens every index, so the answer is often that power.
fn nearby_power(count: Size, low: Size) -> Size? {
  power = 1 << (u64(count).bit_width() - 1)
  if power >= low and count - power <= power / 16 { power } else { none }
}
