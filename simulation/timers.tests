type Count = Int where 1 <= it <= 11

test "the earliest is the first of a plain list's" (count: Count, settings: List<(u8, u8?)>) {
  var timers = Timers.new(count), model = List.filled(count, unset)
  for (pick, time) in settings {
    id = Int(pick) % count
    model[id] = if time is some(due) { u64(due) } else { unset }
    timers.set(id, model[id])
    earliest = timers.earliest()
    expect model.min() == earliest.due
    expect earliest.due == unset or model.find(earliest.due) == earliest.id
  }
}

expect Timers.new(0).earliest().due == unset
