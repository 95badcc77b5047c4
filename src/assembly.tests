test next_choice {
  [0, 1, 2], 5 => [0, 1, 3]
  [0, 1, 3], 5 => [0, 2, 3]
  [0, 2, 3], 5 => [1, 2, 3]
  [1, 2, 3], 5 => [0, 1, 4]
  [2, 3, 4], 5 => none
}
