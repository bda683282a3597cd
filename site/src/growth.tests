expect relative([]) == []
expect relative([7]) == [100]
expect relative([10, 20, 30]) == [50, 100, 150]
expect relative([250, 500, 750]) == [50, 100, 150]

test "a band is compared with five neighbors on each side, and no more" {
  growth = relative([120, 10, 10, 10, 10, 10, 10, 10, 10, 10, 10, 10, 10])
  expect growth[5] == 50
  expect growth[6] == 100
}

test "slowing down steadily with age isn't mistaken for lean years" {
  widths = List.filled_by(30, age => Width(900 - 20 * age))
  expect relative(widths)[5..25].all(growth => growth == 100)
}

test "a slice reads the same from either end" (sizes: List<u8>) {
  widths = sizes.map(size => Width(Int(size) + 1))
  expect relative(widths.reversed()) == relative(widths).reversed()
}
