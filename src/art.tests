test "only a headline that wouldn't fit is set smaller" {
  expect headline("A: cup 1 · B: cup 2 · C: cup 3 · D: cup 4 · E: cup 5").contains("font-size='38'")
  expect headline("A: cup 146 · B: cup 218 · C: cup 271 · D: cup 276 · E: cup 130")
    .contains("font-size='33'")
}

test "a key and its trail have the same color" {
  number = each(0..7)
  expect key(number).contains("fill='{keys.fill(number)}'")
  expect trail(number, [Point { x: 0, y: 0 }]).contains("stroke='{keys.fill(number)}'")
}
