// A set of small numbers. It never allocates once it's made.

pub type Bitmap { words: List<u64> }

// Makes an empty set, for the numbers below `limit`.
pub fn Bitmap.new(limit: Size) -> Bitmap {
  claim every number: Size { not result.has(number) }

  Bitmap { words: List.filled(limit.ceil_div(64), u64(0)) }
}

pub fn Bitmap.has(self, number: Size) -> Bool {
  number >> 6 < @words.size and (@words[number >> 6] & bit(number)) != 0
}

pub fn Bitmap.add(edit self, number: Size) {
  claim every other: Size { @has(other) == (other == number or (old self).has(other)) }

  @words[number >> 6] |= bit(number)
}

pub fn Bitmap.remove(edit self, number: Size) {
  require @has(number)
  claim every other: Size { @has(other) == (other != number and (old self).has(other)) }

  @words[number >> 6] &= ~bit(number)
}

// Returns the least number that isn't below `start`. It searches 64 numbers at a time.
pub inline fn Bitmap.first_from(self, start: Size) -> Size? {
  claim if result is some(least) { least >= start and @has(least) }
  claim every number: Size {
    if number >= start and @has(number) { result is some(least) and least <= number }
  }

  first = start >> 6
  for at in first..@words.size {
    invariant every number: Size {
      if number >= start and @has(number) { number >> 6 >= at }
    }

    found = @words[at] & if at == first { ~(bit(start) - 1) } else { u64.max_value() }
    if found != 0 { return at * 64 + found.trailing_zeros() }
  }

  none
}

fn bit(number: Size) -> u64 { u64(1) << (number & 63) }
