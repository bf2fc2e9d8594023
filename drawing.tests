test "each entry holds as many tickets as its weight" {
  weights = [0, 2, 0, 0, 1, 3, 0]
  expect List.filled_by(6, ticket => holder_of(ticket, weights)) == [1, 1, 4, 5, 5, 5]
}
