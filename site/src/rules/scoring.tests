import ./sample

const scales = Scales { good_price: 50.00, worst_price: 100.00, worst_walk: 400 }

test "a total is the sum of each mark times its weight" {
  result =
    score(sample.seal_point, 71.00, scales, Weights { cost: 7, parking: 1, luggage: 3, walk: 2 })
  expect result.contributions.map(part => part.mark) == [58, 100, 70, 80]
  expect result.total == 406 + 100 + 210 + 160
}

test "a sliding mark stops at both ends, and rounds to the nearest tenth" {
  marks = [0, 100, 200, 300, 400, 900].map(amount => sliding_mark(amount, 100, 400))
  expect marks == [100, 100, 67, 33, 0, 0]
}

test "if any walk is too far, only a stop at the door gets marks" {
  expect (sliding_mark(0, 0, 0), sliding_mark(1, 0, 0)) == (100, 0)
}
