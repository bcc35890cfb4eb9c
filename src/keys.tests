test "the first seven keys have different colors, which then repeat" {
  expect Set.of(List.filled_by(7, number => "{fill(number)}")).size == 7

  number = each(0..7)
  expect fill(number + 7) == fill(number)
}

expect Set.of(List.filled_by(1000, number => letter(number))).size == 1000
