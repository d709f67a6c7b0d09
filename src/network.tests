fn copies_of_1000(edit network: Network) -> List<Duration> {
  var delays = List<Duration>()
  for _ in 0..1000 { delays.append(network.transmit(1, 2)) }
  delays
}

test "delays cover their range and stay within it" {
  var network = Network.new(1)
  delays = copies_of_1000(edit network)
  expect delays.size == 1000 and delays.min() == 10ms and delays.max() == 50ms
}

test "messages are lost and duplicated as often as asked" {
  var network = Network.new(1)
  network.loss = 30
  expect 650 < copies_of_1000(edit network).size < 750

  network.loss = 100
  expect copies_of_1000(edit network).is_empty()

  network.loss = 0
  network.duplication = 100
  expect copies_of_1000(edit network).size == 2000
}

test "nothing crosses a partition until it heals" {
  var network = Network.new(1)
  network.partition([1, 2])
  network.partition([3])
  side_of = [0, 1, 1, 2, 0]
  for from in 0..5 {
    for to in 0..5 {
      expect network.transmit(Id(from), Id(to)).is_empty() == (side_of[from] != side_of[to])
    }
  }

  network.heal()
  expect network.transmit(1, 3).size == 1
}
