test "the leftmost strand goes over two and under one" {
  move = Move {
    start: 0,
    legs: [
      Leg { toward: :right, level: :over, count: 2 },
      Leg { toward: :right, level: :under, count: 1 },
    ],
  }

  expect move.expand(4) == [
    Crossing { gap: 0, top: :left },
    Crossing { gap: 1, top: :left },
    Crossing { gap: 2, top: :right },
  ]
  expect move.expand(3) fails OffTheEdge { room: 0, .. }
}

test "a huge count is refused at once" {
  leg = Leg { toward: :left, level: :under, count: Int.max_value() }
  expect Move { start: 11, legs: [leg] }.expand(12) fails OffTheEdge { room: 11, .. }
}

type SmallCount = Int where 1 <= it <= 4

test "the strand in hand goes over and under as it's told" (
  strands: StrandCount,
  pick: u8,
  stretches: List<(Side, Level, SmallCount)>,
) {
  start = Int(pick) % strands
  var move = Move { start, legs: [] }, place = start, told = List<(Int, Bool)>()
  for (toward, level, count) in stretches {
    leg = Leg { toward, level, count }
    step = if toward is :left { -1 } else { 1 }
    if not (0 <= place + step * count < strands) {
      expect Move { start, legs: move.legs + [leg] }.expand(strands) fails OffTheEdge { .. }
      continue
    }

    move.legs.push(leg)
    for _ in 0..count {
      place += step
      told.push((place, level is :over))
    }
  }

  var hand = start, done = List<(Int, Bool)>()
  for crossing in move.expand(strands) {
    expect hand == crossing.gap or hand == crossing.gap + 1
    comes_from_left = hand == crossing.gap
    hand += if comes_from_left { 1 } else { -1 }
    done.push((hand, comes_from_left == (crossing.top is :left)))
  }

  expect done == told
}
