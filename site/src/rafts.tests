test "a raft keeps its number as it grows, and a new one takes the lowest that's free" {
  var rafts = Rafts([none, none, none, none, none])
  rafts.join(3, 4)
  rafts.join(0, 1)
  rafts.join(0, 2)
  expect rafts.numbers == [2, 2, 2, 1, 1]
  rafts.take_out(4)
  expect rafts.numbers == [2, 2, 2, none, none]
  rafts.take_out(0)
  rafts.join(0, 4)
  expect rafts.numbers == [1, 2, 2, none, 1]
  rafts.join(2, 4)
  expect rafts.members(1) == [0, 1, 2, 4] and rafts.members(3) == [3]
}
