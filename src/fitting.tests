test "each cable goes in the first bank that has room" {
  expect choose_banks([16, 10, 8, 6], [32, 32]) == [0, 0, 1, 0]
}

test "a cable isn't split to use the last sockets of two banks" {
  expect choose_banks([6, 6, 4], [8, 8]) is none
}
