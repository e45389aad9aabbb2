fn stock(pods: Size, pollen: Size) -> Stock { Stock { pods, pollen, crosses: 1 } }

test "two stocks suit each other if one has a pod left, and the other has pollen" {
  expect stock(1, 0).suits(stock(0, 1)) and stock(0, 1).suits(stock(1, 0))
  expect not stock(1, 0).suits(stock(1, 0)) and not stock(0, 1).suits(stock(0, 1))
}

test "a parent's last cross leaves it nothing for the other role" {
  var bearer = stock(1, 1), donor = stock(1, 1)
  bearer.bear()
  donor.give()
  expect bearer.is_spent() and donor.is_spent()
}
