type FewCups = Int where 2 <= it <= 14
type FewTicks = Int where 40 <= it <= 400
type Intensity = Int where 1 <= it <= 9

fn drafted(cups: Int, keys: Int, ticks: Int, intensity: Int, seed: Int) -> Round {
  var rng = random.new(seed)
  draft(Stage(cups), keys, ticks, F64(intensity), edit rng) else panic("the intensity is moderate")
}

test "a draft fills its time exactly, and something moves in every beat" (
  cups: FewCups,
  keys: u8,
  ticks: FewTicks,
  intensity: Intensity,
  seed: u16,
) {
  round = drafted(cups, 1 + Int(keys) % cups, ticks, intensity, seed)
  expect round.ticks() == ticks
  expect round.beats.all(beat => not beat.moves.is_empty())
}

test "a round of ordinary length has every kind of move" {
  moves = drafted(5, 2, 800, 5, each(0..10)).beats.flat_map(beat => copy beat.moves)
  expect moves.any(move => move is :swap(_, _))
  expect moves.any(move => move is :turn(_, _, _))
  expect moves.any(move => move is :feint(_, _))
  expect moves.any(move => move is :handoff(_, _))
}

test "handoffs are slow enough to see, and too early to give the answer away" {
  var now = 0
  for beat in drafted(4, 2, 800, each(1, 9), each(0..10)).beats {
    now += beat.ticks
    if beat.handoff() is not none { expect beat.ticks >= 32 and now <= 480 }
  }
}

test "the last move is no clue to where the key is" {
  var hits = 0, chance_hits = 0.0
  for seed in 0..300 {
    round = drafted(6, 1, 240, 5, seed)
    last = round.beats[round.beats.size - 1]
    if last.involves(round.answer()[0]) { hits += 1 }
    chance_hits += F64(round.stage.places().count(place => last.involves(place))) / 6.0
  }

  expect (F64(hits) - chance_hits).abs() < 26.0  // This is three standard deviations.
}

test "an impossible intensity gives no draft" {
  var rng = random.new(1)
  expect draft(Stage(3), 1, 400, 20.0, edit rng) is none
}

test "the same cups seldom move together twice running" {
  beats = drafted(5, 2, 4000, 9, each(0..3)).beats
  var repeats = 0
  for n in 1..beats.size {
    earlier = beats[n - 1].moves.map(move => move.places().sorted())
    repeats += beats[n].moves.count(move => earlier.has(move.places().sorted()))
  }

  expect repeats * 8 < beats.sum(beat => beat.moves.size)
}

test "cups move only with their neighbors" (
  cups: FewCups,
  keys: u8,
  intensity: Intensity,
  seed: u16,
) {
  round = drafted(cups, 1 + Int(keys) % cups, 400, intensity, seed)
  for move in round.beats.flat_map(beat => copy beat.moves) {
    spots = move.places().map(place => round.stage.spots[place])
    expect spots.all(a => spots.all(b => a.distance_to(b) <= 260.0))
  }
}

// Returns the share of the moves that are feints, and the number of moves in a beat.
fn habits_at(intensity: Int, seed: Int) -> (F64, F64) {
  beats = drafted(12, 12, 4000, intensity, seed).beats
  moves = beats.flat_map(beat => copy beat.moves)
  feints = moves.count(move => move is :feint(_, _))
  (F64(feints) / F64(moves.size), F64(moves.size) / F64(beats.size))
}

test "a harder round has more feints, and more moves at once" {
  seed = each(0..3)
  (easy, hard) = (habits_at(1, seed), habits_at(9, seed))
  expect hard.0 > easy.0 * 1.3 and hard.1 > easy.1 * 1.5
}

test "a lone key or a lone empty cup is enough for a handoff, however many cups there are" {
  cups = each(2, 3, 7, 31, 61, 100)
  round = drafted(cups, each(1, cups - 1), 240, 9, 1)
  expect round.beats.any(beat => beat.handoff() is not none)
}
