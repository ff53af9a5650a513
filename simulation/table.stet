// Lays out a table exactly as unicode.format_table does, but without making a Text for each cell.

import unicode { Align }

// A pair is written as "12 / 34", or as "12 / none".
pub type Cell = word(Str) | number(Int) | pair(Int, Int?)

const gap = 2
const one_column_each = ascii_set_where(byte => byte is ' '..='~')

// Only the cells that have an alignment are shown. The last of those in a row mustn't be empty, or
// end in a space.
pub fn add_table<n>(edit text: List<u8>, rows: [[Cell; n]], alignments: [Align]) {
  require alignments.size <= n

  columns = alignments.size
  var widths = [0; n]
  for row in rows {
    for column in 0..columns {
      if row[column] is :word(word) and word.bytes.skip(0, one_column_each) < word.size {
        cells = rows.map(each => each[..columns].map(cell => cell.text()))
        return text.extend(unicode.format_table(cells, alignments))
      }

      widths[column] = max(widths[column], row[column].size())
    }
  }

  var start = text.size
  text.grow_by(rows.size * (widths.sum() + gap * columns), ' ')
  for row in rows {
    var end = start
    for column in 0..columns {
      end = start + if alignments[column] is :left { row[column].size() } else { widths[column] }
      row[column].write_before(edit text, end)
      start += widths[column] + gap
    }

    text[end] = '\n'
    start = end + 1
  }

  text.truncate(start)
}

pub fn Cell.text(self) -> Text {
  match self {
    :word(word) => word
    :number(number) => "{number}"
    :pair(first, some(second)) => "{first} / {second}"
    :pair(first, none) => "{first} / none"
  }
}

inline fn Cell.size(self) -> Int {
  match self {
    :word(word) => word.size
    :number(number) => size_of(number)
    :pair(first, some(second)) => size_of(first) + " / ".size + size_of(second)
    :pair(first, none) => size_of(first) + " / none".size
  }
}

inline fn size_of(number: Int) -> Int {
  if number < 0 { "{number}".size } else { (number | 1).ilog10() + 1 }
}

// Writes the cell from its last byte to its first, over spaces, so that it stops just before `end`.
inline fn Cell.write_before(self, edit text: [u8], end: Int) {
  match self {
    :word(word) => _ = write_word(edit text, end, word)
    :number(number) => _ = write_number(edit text, end, number)
    :pair(first, second) => {
      start = if second is some(number) {
        write_number(edit text, end, number)
      } else {
        write_word(edit text, end, "none")
      }

      text[start - 2] = '/'
      _ = write_number(edit text, start - " / ".size, first)
    }
  }
}

// These return where what they wrote starts.
inline fn write_word(edit text: [u8], end: Int, word: Str) -> Int {
  text[end - word.size..end].copy_from(word.bytes)
  end - word.size
}

inline fn write_number(edit text: [u8], end: Int, number: Int) -> Int {
  if number < 0 { return write_word(edit text, end, "{number}") }

  var start = end, rest = u64(number)
  loop {
    start -= 1
    text[start] = '0' + u8(rest % 10)
    rest /= 10
    if rest == 0 { return start }
  }
}
