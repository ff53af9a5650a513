// Holds a key for each of some cores or locks, and finds the least. A tie goes to the lowest id.

// An entry is a key and an id in one number, so that comparing two takes no branch.
pub type Entry = u64

pub const nothing: Entry = u64.max_value()

pub inline fn entry(key: Int, id: Int) -> Entry { (u64(u32(key)) << 32) | u64(u32(id)) }

pub inline fn key_of(listed: Entry) -> Int { Int(listed >> 32) }

pub inline fn id_of(listed: Entry) -> Int { Int(listed & 0xffff_ffff) }

// A tournament tree, whose size is a power of two so that every path to its root is as long.
pub type Agenda { nodes: List<Entry>, pub readonly first: Entry = nothing }
  where nodes.size >= 2, nodes.size % 2 == 0

pub fn Agenda.new(count: Size) -> Agenda {
  Agenda { nodes: List.filled(2 << (max(count, 1) - 1).bit_width(), nothing) }
}

pub fn Agenda.clear(edit self) {
  @nodes.fill(nothing)
  @first = nothing
}

pub inline fn Agenda.set(edit self, id: Size, listed: Entry) {
  require id < @nodes.size >> 1

  var node = (@nodes.size >> 1) + id, least = listed
  while node > 1 {
    @nodes[node] = least
    least = min(least, @nodes[node ^ 1])
    node >>= 1
  }

  @first = least
}
