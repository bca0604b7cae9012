fn history(samples: [(Influence, Rate)]) -> History {
  var built = History()
  for (influence, rate) in samples { built.add(Sample { influence, rate }) }
  built
}

expect History().predict(5, 1) is none

test "one sample stands for all conditions" {
  expect history([(5, 2)]).predict(each(-20, 5, 30), 1) == 2
}

test "of two rates under the same conditions, the cautious one is used" {
  expect history([(5, 3), (5, 2)]).predict(5, 1) == 2
}

test "a trend is followed between samples and toward bad news, but not past the best sample" {
  room = history([(0, 2), (10, 3)])
  expect room.predict(5, 1) == 2.5
  expect room.predict(-10, 1) == 1
  expect room.predict(-30, 1) == -1
  expect room.predict(20, 1) == 3
}

test "an influence may hinder as well as help" {
  expect history([(10, 90), (30, 70)]).predict(50, 1) == 50
}

test "influences that are less than a step apart make no trend" {
  close = history([(5, 2), (5.1, 3)])
  expect close.predict(0, 1) == 2
  expect close.predict(4.9, 0.1) == 1
}

test "one odd episode doesn't move the line" {
  odd: (Influence, Rate) = (each(-5, 3, 12), each(-40, 40))
  expect history([(0, 2), (2, 2.2), odd, (4, 2.4), (6, 2.6), (8, 2.8)]).predict(-5, 1) == 1.5
}

test "of two middle slopes the flatter is taken, or none if they point opposite ways" {
  sign = each(1, -1)
  expect history([(0, 4), (Quantity(sign), 5), (Quantity(sign), 7)]).predict(Quantity(-sign), 1)
    == 3
  expect history([(0, 4), (Quantity(sign), 3), (Quantity(sign), 7)]).predict(each(-9, 9), 1) == 4
}

test "old samples are forgotten" {
  var boiler = History()
  for _ in 0..100 { boiler.add(Sample { influence: 5, rate: 1 }) }
  for _ in 0..16 { boiler.add(Sample { influence: 5, rate: 4 }) }
  expect boiler.samples.size == 30 and boiler.predict(5, 1) == 4
}

test "samples on any line give that line" (base: i8, slope: i8, others: List<i8>, asked: i8) {
  // Among ten or more, one sample at each end of the line is left out.
  ends: List<i8> = if others.size < 8 { [-128, 127] } else { [-128, -128, 127, 127] }
  influences: List<i8> = copy others.first_items(20) + ends
  var line = History()
  for x in influences {
    line.add(Sample { influence: Quantity(x), rate: Quantity(Int(slope) * x + base) })
  }

  expect line.predict(Quantity(asked), 1) == Quantity(Int(slope) * asked + base)
}

test "among ten, a trend toward good news stops at the second best" {
  expect history(List.filled_by(10, i => (Quantity(i), Quantity(i)))).predict(20, 1) == 8
}

test "the steepest line doesn't overflow at the ends of the range" {
  top: Influence = 1_000_000_000_000
  cliff = history([(top - 0.000001, -top), (top, top)])
  expect cliff.predict(-top, 0.000001) == -top
  expect cliff.predict(top, 0.000001) == top
}
