// A first-in, first-out ring of requests. Its room is set aside when it's made.

import ../task_set { CoreId, TaskId }

pub data Ticket { task: TaskId, home: CoreId }

pub type Queue { slots: List<Ticket>, head: Size, pub readonly size: Size }
  where size <= slots.size, head < slots.size or head == 0

pub fn Queue.new(capacity: Size) -> Queue {
  claim result.size == 0 and result.capacity() == capacity

  Queue { slots: List.filled(capacity, Ticket { task: 0, home: 0 }), head: 0, size: 0 }
}

pub fn Queue.capacity(self) -> Size { @slots.size }

// Returns the ticket that has `place` others ahead of it.
pub fn Queue.at(self, place: Size) -> Ticket {
  require place < @size

  @slots[@slot(place)]
}

pub fn Queue.push(edit self, ticket: Ticket) {
  require @size < @capacity()
  claim @size == old @size + 1 and @at(old @size) == ticket
  claim every place in 0..old @size { @at(place) == (old self).at(place) }

  @slots[@slot(@size)] = ticket
  @size += 1
}

pub fn Queue.drop_first(edit self) {
  require @size > 0
  claim @size == old @size - 1
  claim every place in 0..@size { @at(place) == (old self).at(place + 1) }

  @head = @slot(1)
  @size -= 1
}

fn Queue.slot(self, place: Size) -> Int {
  unwrapped = @head + place
  if unwrapped < @slots.size { unwrapped } else { unwrapped - @slots.size }
}
