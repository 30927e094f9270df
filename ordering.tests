fn Order.play(edit self, easy: [Chance], normal: [Chance], hard: [Chance]) {
  for chance in easy { @note(:easy, chance) }
  for chance in normal { @note(:normal, chance) }
  for chance in hard { @note(:hard, chance) }
  @review()
}

test "one beat that's backward fades the rhythm, however far ahead the other is" {
  (easy, hard) = each((0.95, 0.75), (0.65, 0.45))
  var order = Order.new()
  for _ in 0..10 { order.play([easy], [0.6, 0.8], [hard]) }
  expect order.fade(1.0).is_near(0.5, 1e-9)
  for _ in 0..4 { order.play([0.8], [0.7, 0.7], [0.6]) }
  expect order.fade(1.0) == 1.0
}

test "a beat that wasn't reached says nothing" {
  var order = Order.new()
  order.play([0.1], [], [0.9])
  order.play([], [0.5], [])
  expect order == Order.new()
}
