// A set of cores, whose every operation takes constant time however many cores there are.

import ../task_set { CoreId }

// The first `size` items of `members` are the set, and `places` says where each of them is.
pub type CoreSet { members: List<CoreId>, places: List<Size?>, pub readonly size: Size }
  claim @size <= @members.size and @members.size == @places.size
  claim every place in 0..@size {
    @members[place] < @places.size and @places[@members[place]] == place
  }
  claim every core, entry in @places {
    if entry is some(place) { place < @size and @members[place] == core }
  }

pub fn CoreSet.new(cores: Size) -> CoreSet {
  claim result.size == 0 and every core: CoreId { not result.has(core) }

  CoreSet { members: List.filled(cores, 0), places: List.filled(cores, none), size: 0 }
}

pub fn CoreSet.has(self, core: CoreId) -> Bool { core < @places.size and @places[core] is not none }

// Returns one of the cores, or none if the set is empty.
pub fn CoreSet.pick(self) -> CoreId? {
  claim if result is some(core) {
    @has(core)
  } else {
    every other: CoreId { not @has(other) }
  }

  if @size == 0 { none } else { @members[@size - 1] }
}

pub fn CoreSet.add(edit self, core: CoreId) {
  claim every other: CoreId { @has(other) == (other == core or (old self).has(other)) }

  if @places[core] is not none { return }
  @members[@size] = core
  @places[core] = @size
  @size += 1
}

pub fn CoreSet.remove(edit self, core: CoreId) {
  claim every other: CoreId { @has(other) == (other != core and (old self).has(other)) }

  place = @places[core] else return
  last = @members[@size - 1]
  @members[place] = last
  @places[last] = place
  @places[core] = none
  @size -= 1
}
