fn writing_on(card: Str) -> List<Text> {
  card.lines().filter_map(line => "{try (try line.strip_suffix("</text>")).cut('>').1}")
}

test "the card names each key and numbers each round" {
  expect writing_on(card_svg(3, 2)) == [
    "Follow the Hidden Key",
    "Name",
    "Write the number of each key's cup",
    "One point for each key you find",
    "Round",
    "A",
    "gold",
    "B",
    "blue",
    "Points",
    "1",
    "2",
    "3",
    "Total",
  ]
}

test "there's a box for each key and the points in each round, and one for the total" {
  (rounds, key_count) = (each(1..=12), each(1..=5))
  boxes = card_svg(rounds, key_count).lines().filter(line => line.contains("fill='none'"))
  expect Set.of(boxes.map(line => "{line}")).size == rounds * (key_count + 1) + 1
}
