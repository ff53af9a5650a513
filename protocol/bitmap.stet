// A set of small numbers that keeps track of its least. It never allocates once it's made.

pub type Bitmap { words: List<u64>, size: Size, pub readonly least: Size? }

// Makes an empty set, for the numbers below `limit`.
pub fn Bitmap.new(limit: Size) -> Bitmap {
  Bitmap { words: List.filled(limit.ceil_div(64), u64(0)), size: 0, least: none }
}

pub fn Bitmap.has(self, number: Size) -> Bool { (@words[number >> 6] & bit(number)) != 0 }

// This takes constant time.
pub fn Bitmap.add(edit self, number: Size) {
  if @has(number) { return }
  @words[number >> 6] |= bit(number)
  @size += 1
  @least = min(number, @least else number)
}

// Removing the least number searches for the next, 64 numbers at a time.
pub fn Bitmap.remove(edit self, number: Size) {
  require @has(number)

  var at = number >> 6
  @words[at] &= ~bit(number)
  @size -= 1
  if @size == 0 {
    @least = none
  } else if @least == number {
    while @words[at] == 0 { at += 1 }
    @least = at * 64 + @words[at].trailing_zeros()
  }
}

fn bit(number: Size) -> u64 { u64(1) << (number & 63) }
