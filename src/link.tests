type Number = Int where 0 <= it < 6

test "items come out once each and in order, as far as the first that's missing" (
  arrivals: List<Number>,
) {
  var receiver = Receiver<Int>.new(), delivered = List<Int>()
  for number in arrivals { delivered.append(receiver.accept(number, number * 10)) }

  var expected = List<Int>()
  while arrivals.any(number => number == expected.size) { expected.push(expected.size * 10) }
  expect delivered == expected
}

test "an item is kept until it's acknowledged" {
  var sender = Sender<Text>.new()
  expect sender.add("a") == 0 and sender.add("b") == 1
  sender.acknowledge([1, 1])
  expect sender.unacknowledged.values() == ["a"] and sender.add("c") == 2
}
