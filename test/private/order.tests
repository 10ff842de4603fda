import /order { Order }

test "a new group beats all that the groups below it beat" {
  var order = Order.new()
  order.push([])
  order.push([0])
  order.push([])
  order.push([1])
  expect order.compare(3, 0) == :better and order.compare(0, 3) == :worse
  expect order.compare(3, 2) == :incomparable and order.compare(2, 2) == :tied
}

test "a number that isn't a group is incomparable with every group" {
  var order = Order.new()
  order.push([])
  order.push([0])
  expect order.compare(each(-1, 2), each(0, 1)) == :incomparable
}
