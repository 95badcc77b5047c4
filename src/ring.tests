test "a ring has the latest numbers, and before those its starting value" (values: List<Int>) {
  capacity = each(1, 4, 7)
  var latest = Ring.filled(capacity, -1)
  for value in values { latest.push(value) }
  all = List.filled(capacity, -1) + values
  for distance in 1..=capacity { expect latest.back(distance) == all[all.size - distance] }
}
