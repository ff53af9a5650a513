// A set of small numbers that keeps track of its least. It never allocates once it's made.

pub type Bitmap { words: List<u64>, pub readonly least: Size? }
  claim if @least is some(least) { @has(least) }
  claim every number: Size {
    if @has(number) { @least is some(least) and least <= number }
  }

// Makes an empty set, for the numbers below `limit`.
pub fn Bitmap.new(limit: Size) -> Bitmap {
  Bitmap { words: List.filled(limit.ceil_div(64), u64(0)), least: none }
}

pub fn Bitmap.has(self, number: Size) -> Bool {
  number >> 6 < @words.size and (@words[number >> 6] & bit(number)) != 0
}

// This takes constant time.
pub fn Bitmap.add(edit self, number: Size) {
  claim every other: Size { @has(other) == (other == number or (old self).has(other)) }

  @words[number >> 6] |= bit(number)
  @least = min(number, @least else number)
}

// Removing the least number searches for the next, 64 numbers at a time.
pub fn Bitmap.remove(edit self, number: Size) {
  require @has(number)
  claim every other: Size { @has(other) == (other != number and (old self).has(other)) }

  @words[number >> 6] &= ~bit(number)
  if @least == number { @least = least_from(@words, number >> 6) }
}

fn least_from(words: [u64], start: Size) -> Size? {
  for at in start..words.size {
    if words[at] != 0 { return at * 64 + words[at].trailing_zeros() }
  }

  none
}

fn bit(number: Size) -> u64 { u64(1) << (number & 63) }
