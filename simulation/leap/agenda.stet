// Holds a key for each of some cores or locks, and finds the least. A tie goes to the lowest id.

// An entry is a key and an id in one number, so that comparing two takes no branch.
pub type Entry = u64

pub const nothing: Entry = u64.max_value()
pub const no_key = 0xffff_ffff  // That of `nothing`.

pub inline fn entry(key: Int, id: Int) -> Entry {
  proved require 0 <= key <= u32.max_value(), 0 <= id <= u32.max_value()
  claim never panics
  claim key_of(result) == key and id_of(result) == id

  (u64(u32(key)) << 32) | u64(u32(id))
}

pub inline fn key_of(listed: Entry) -> Int { Int(listed >> 32) }

pub inline fn id_of(listed: Entry) -> Int { Int(listed & 0xffff_ffff) }

// A tournament tree, whose size is a power of two so that every path to its root is as long.
pub type Agenda {
  nodes: List<Entry>,
  pub readonly first: Entry = nothing,
  pub readonly keys: ProofOnly<List<Int>>,
} where nodes.size >= 2, nodes.size % 2 == 0
  claim has_leaves(@nodes.with_item_at(1, @first), @keys)
  claim every node in 1..@nodes.size / 2 { is_winner(@nodes.with_item_at(1, @first), node) }

pub fn Agenda.new(count: Size) -> Agenda {
  claim result.keys.size == count

  Agenda {
    nodes: List.filled(2 << (max(count, 1) - 1).bit_width(), nothing),
    keys: proof_only(range_list(0, count).map(_ => no_key)),
  }
}

pub fn Agenda.clear(edit self) {
  claim @keys.size == old @keys.size, every key in @keys { key == no_key }

  @keys = proof_only(@keys.map(_ => no_key))
  @nodes.fill(nothing)
  @first = nothing
}

pub inline fn Agenda.set(edit self, id: Size, listed: Entry) {
  require id < @nodes.size >> 1
  proved require id < @keys.size, listed == nothing or id_of(listed) == id
  claim @keys == (old @keys).with_item_at(id, key_of(listed))
  claim never panics

  @keys = proof_only(@keys.with_item_at(id, key_of(listed)))
  var node = (@nodes.size >> 1) + id, least = listed
  while node > 1 {
    invariant 1 <= node < @nodes.size and has_leaves(@nodes.with_item_at(node, least), @keys)
    invariant every other in 2..@nodes.size / 2 {
      other == node / 2 or is_winner(@nodes.with_item_at(node, least), other)
    }

    @nodes[node] = least
    least = min(least, @nodes[node ^ 1])
    node >>= 1
  }

  @first = least
}

pub proof fn first_is_least(agenda: Agenda) {
  spec least = key_of(agenda.first)

  claim agenda.first == nothing or agenda.keys.get(id_of(agenda.first)) == least
  claim every id, key in agenda.keys {
    least < key or (least == key and (key == no_key or id_of(agenda.first) <= id))
  }

  tree = agenda.nodes.with_item_at(1, agenda.first)
  prove every node in 1..tree.size { tree[1] <= tree[node] } by { root_is_least(tree, node) }
  comes_from_a_leaf(tree, 1)
}

spec fn has_leaves(tree: [Entry], keys: [Int]) -> Bool {
  keys.size <= tree.size / 2 and every id in 0..tree.size / 2 {
    leaf = tree[tree.size / 2 + id]
    (leaf == nothing or (id < keys.size and id_of(leaf) == id))
      and (id >= keys.size or key_of(leaf) == keys[id])
  }
}

spec fn is_winner(tree: [Entry], node: Int) -> Bool {
  0 < node and 2 * node + 1 < tree.size and tree[node] == min(tree[2 * node], tree[2 * node + 1])
}

proof fn root_is_least(tree: [Entry], node: Int) {
  require tree.size % 2 == 0,
    1 <= node < tree.size,
    every other in 1..tree.size / 2 { is_winner(tree, other) }
  claim tree[1] <= tree[node]

  if node > 1 { root_is_least(tree, node / 2) }
}

proof fn comes_from_a_leaf(tree: [Entry], node: Int) {
  require tree.size % 2 == 0,
    1 <= node < tree.size,
    every other in 1..tree.size / 2 { is_winner(tree, other) }
  decreases tree.size - node
  claim any id in 0..tree.size / 2 { tree[tree.size / 2 + id] == tree[node] }

  if node < tree.size / 2 {
    comes_from_a_leaf(tree, 2 * node)
    comes_from_a_leaf(tree, 2 * node + 1)
  }
}
