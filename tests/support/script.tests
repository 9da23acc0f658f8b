import tasks

test "a timer fails once ten seconds have passed" {
  timer = Timer.start()
  _ = tasks.sleep(9s)
  timer.check()
  _ = tasks.sleep(2s)
  expect timer.check() fails :too_slow
}

expect check(false) fails :wrong_answer
