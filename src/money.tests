// Takes tenths of a cent.
fn rounded(tenths: [Int]) -> List<Money> {
  parts = tenths.map(count => Cost(cent / 10 * count))
  round_parts(parts, round(parts.sum()))
}

test "half a cent rounds up" {
  expect round(cent / 2 - 1) == 0
  expect round(cent / 2) == 0.01
}

test "the largest fractions get the spare cents, and a tie goes to the earlier part" {
  expect rounded([13, 26, 11]) == [0.01, 0.03, 0.01]
  expect rounded([5, 5, 5, 5]) == [0.01, 0.01, 0, 0]
  expect rounded([]).is_empty()
}

test "earlier rounding doesn't break a tie, but a billionth of a cent does" {
  fraction = Cost(cent / each(2, 3, 4))
  expect round_parts([fraction - 1, fraction], 0.01) == [0.01, 0]
  expect round_parts([fraction - cent / 1_000_000_000, fraction], 0.01) == [0, 0.01]
}

test "a part that is a whole number of cents stays as it is" {
  expect rounded([0, 20, 4, 4]) == [0, 0.02, 0.01, 0]
}

test "a total that was rounded the long way still moves no part by a cent" {
  expect round_parts([cent / 10 * 9, cent / 10 * 2], 0.02) == [0.01, 0.01]
  expect round_parts([cent / 10 * 9, cent / 10 * 9], 0.01) == [0.01, 0]
}

test "there are always enough fractions to reach the total" (tenths: List<u8>, rounds_up: Bool) {
  parts = tenths.map(count => Cost(cent / 10 * count))
  total = Money.units(if rounds_up { tenths.sum().ceil_div(10) } else { tenths.sum() / 10 })
  expect round_parts(parts, total).sum() == total
}

fn divided(cost: Cost, weights: [i128]) -> List<Cost> {
  shares(cost, weights.map(weight => Integer.from_i128(weight)))
}

test "shares follow the weights, and what doesn't divide goes to the first payer" {
  expect divided(100, [0, 1, 1, 1]) == [0, 34, 33, 33]
  expect divided(100, [0, 0]) == [0, 0]

  largest = max_bill.units * cent
  expect divided(largest, [largest / 4, largest / 4 * 3]) == [largest / 4, largest / 4 * 3]
}
