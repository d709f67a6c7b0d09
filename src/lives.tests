test "a life is over only once a later one has been heard of" {
  var lives = Lives.new()
  expect lives.latest_of(7) is none and not lives.is_over(7, 1)

  for life in [3, 2] { lives.remember(7, life) }
  expect lives.latest_of(7) == 3 and lives.is_over(7, 2) and not lives.is_over(7, 3)
}
