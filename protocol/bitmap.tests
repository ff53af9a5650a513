test "it agrees with a Set" (toggles: List<u8>) {
  var bitmap = Bitmap.new(256), model = Set<Int>()
  for number in toggles {
    expect bitmap.has(number) == model.has(number)
    if model.has(number) {
      bitmap.remove(number)
      _ = model.swap_remove(number)
    } else {
      bitmap.add(number)
      bitmap.add(number)
      model.add(number)
    }

    expect bitmap.first_from(0) == model.keys().min()
    expect bitmap.first_from(number) == model.keys().filter(other => other >= number).min()
  }
}

test "the least is found across words" {
  var bitmap = Bitmap.new(321)
  for number in [320, 64, 0, 63] { bitmap.add(number) }
  for number in [0, 63, 64, 320] {
    expect bitmap.first_from(0) == number
    bitmap.remove(number)
  }

  expect bitmap.first_from(0) is none
}
