test "the best climb is the greatest, and is unknown if any is" {
  expect best_climb([:absent, :absent]) is :absent and best_climb([:absent, :at(0)]) == :at(0)
  expect best_climb([:at(1), :at(3), :at(2), :absent]) == :at(3)
  expect best_climb([:at(5), :unknown, :absent]) is :unknown
}
