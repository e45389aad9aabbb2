fn stock(pods: Size, pollen: Size, first: Int = 10) -> Stock {
  Stock { pods, pollen, crosses: 1, span: Span { first, last_flower: first + 2, last: first + 9 } }
}

test "two stocks meet if one has a pod left, and the other has pollen" {
  expect stock(1, 0).meets(stock(0, 1)) and stock(0, 1).meets(stock(1, 0))
  expect not stock(1, 0).meets(stock(1, 0)) and not stock(0, 1).meets(stock(0, 1))
  expect not stock(1, 1).meets(Stock { ..stock(1, 1), crosses: 0 })
}

test "pollen can wait for a flower, but a flower can't wait for pollen" {
  expect stock(0, 1).meets(stock(1, 0, first: 19)) and not stock(0, 1).meets(stock(1, 0, first: 20))
  expect stock(1, 0).meets(stock(0, 1, first: 12)) and not stock(1, 0).meets(stock(0, 1, first: 13))
}
