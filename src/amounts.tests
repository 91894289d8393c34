fn split_by(amount: Money, portions: [Portion]) -> List<Money> {
  split(amount, portions, portions.sum())
}

test "a spare cent goes to the share that lost most, or to the earlier of two" {
  expect split_by(1, [0, 1, 1, 1]) == [0, 0.34, 0.33, 0.33]
  expect split_by(1, [2, 1, 4]) == [0.29, 0.14, 0.57]
}

test "nothing can be split by no portions" { expect split_by(0, [0, 0]) == [0, 0] }

test "an amount is split as the standard library would, however the portions are scaled" (
  amount: Money,
  drawn: List<u8>,
) {
  expected = Balance(amount).split_by_weights(drawn.map(weight => Int(weight))) else return
  scale = each(i128(1), i128(Int.max_value()) * 1_000_003)
  shares = split_by(amount, drawn.map(weight => Portion(scale * weight)))
  expect shares.map(share => Balance(share)) == expected
}
