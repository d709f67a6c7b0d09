test is_between {
  10, 20, 30 => true
  10, 10, 30 => false
  10, 30, 30 => false
  10, 40, 30 => false
  60, 63, 5  => true
  60, 0, 5   => true
  60, 5, 5   => false
  60, 30, 5  => false
  7, 8, 7    => true
  7, 7, 7    => false
}

test "distances and arcs agree with walking round a small circle" {
  circle = Circle { bits: 3 }
  for from in u64(0)..8 {
    for length in u64(1)..=8 {
      to = (from + length) % 8
      expect circle.distance(from, to) == length % 8
      for walked in u64(1)..=8 {
        point = (from + walked) % 8
        expect is_between(from, point, to) == (walked < length)
        expect is_up_to(from, point, to) == (walked <= length)
        expect (clockwise_rank(from, point) < clockwise_rank(from, to)) == (walked % 8 < length % 8)
      }
    }
  }
}

test "the smallest and largest circles wrap at zero" {
  expect Circle { bits: 1 }.ahead(1, 0) == 0
  expect not Circle { bits: 1 }.has(2)
  expect Circle { bits: 6 }.ahead(42, 5) == 10

  largest = Circle { bits: 64 }
  expect largest.ahead(u64.max_value(), 63) == (1 << 63) - 1
  expect largest.distance(u64.max_value(), 4) == 5
  expect largest.distance(1, 0) == u64.max_value()
}
