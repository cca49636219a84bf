fn two_controllers() -> Inbox {
  Inbox([("a", Set(), none), ("b", Set(), none)], Clock.monotonic())
}

// Offers a report once `delay` has passed.
fn Inbox.send(
  edit self,
  controller: Str,
  number: Serial,
  time: Time,
  run: Serial = 1,
  delay: Duration = 0s,
) -> Receipt {
  @offer(Report { controller, run, number, time, belts: [] }, Clock.monotonic() + delay)
}

// Takes what's due once `delay` has passed, and names each report as in "a1".
fn Inbox.drain(edit self, delay: Duration = 0s) -> List<Text> {
  @take_due(Clock.monotonic() + delay, 999).map(it => "{it.controller}{it.number}")
}

test "a report waits until every other controller has reached its time" {
  var inbox = two_controllers()
  _ = inbox.send("a", 1, 100)
  expect inbox.drain().is_empty()
  _ = inbox.send("b", 1, 50)
  expect inbox.drain() == ["b1"]
  _ = inbox.send("b", 2, 100)
  expect inbox.drain() == ["a1", "b2"]
}

test "a silent controller holds up the others only briefly, and its gap is never skipped" {
  var inbox = two_controllers()
  _ = inbox.send("a", 1, 100)
  _ = inbox.send("b", 2, 60)
  expect inbox.drain(max_silence - 1ms).is_empty()
  expect inbox.drain(max_silence) == ["a1"]
  expect inbox.drain(1h).is_empty()
}

test "a controller whose clock is behind can't hold up the others forever" {
  var inbox = two_controllers()
  _ = inbox.send("a", 1, 1_000_000)
  for second in 1..10 {
    _ = inbox.send("b", second, second * 1000, delay: 1s * second)
    expect inbox.drain(1s * second) == ["b{second}"]
  }

  expect inbox.drain(max_wait) == ["a1"]
}

test "nor does it hold up each of their later reports" {
  var inbox = two_controllers()
  _ = inbox.send("a", 1, 1_000_000)
  _ = inbox.send("b", 1, 1000, delay: max_wait)
  expect inbox.drain(max_wait) == ["b1", "a1"]
  _ = inbox.send("a", 2, 1_010_000, delay: max_wait)
  expect inbox.drain(max_wait) == ["a2"]
}

test "a controller that's heard isn't silent, though its next report is missing" {
  var inbox = two_controllers()
  _ = inbox.send("a", 1, 100)
  for second in 0..6 {
    _ = inbox.send("b", 2, 100, delay: 1s * second)
    expect inbox.drain(1s * second).is_empty()
  }

  _ = inbox.send("b", 1, 50, delay: 6s)
  expect inbox.drain(6s) == ["b1", "a1", "b2"]
}

test "after nobody has been heard, the first controller to come back waits for the others" {
  var inbox = two_controllers()
  _ = inbox.send("a", 1, 100, delay: 1m)
  expect inbox.drain(1m).is_empty()
  expect inbox.drain(1m + max_silence) == ["a1"]
}

test "it also waits for one that has never been heard" {
  var inbox = two_controllers()
  _ = inbox.send("a", 1, 1_000_000)
  expect inbox.drain(max_silence) == ["a1"]
  _ = inbox.send("a", 2, 1_000_100, delay: 1m)
  expect inbox.drain(1m).is_empty()
}

test "a backlog stays in order, however long it takes to come" {
  var inbox = two_controllers()
  for number in 1..=30 { _ = inbox.send("a", number, number * 2000) }
  for number in 1..=30 {
    _ = inbox.send("b", number, number * 2000, delay: 1s * number)
    expect inbox.drain(1s * number) == ["a{number}", "b{number}"]
  }
}

test "it goes on from what was saved, and a new run starts from 1" {
  var inbox = Inbox([("a", Set(), Progress { run: 5, number: 9, time: 0 })], Clock.monotonic())
  expect inbox.send("a", 9, 0, run: 5) is :repeated
  expect inbox.send("a", 10, 0, run: 4) is :old_run
  expect inbox.send("a", 10 + window, 0, run: 5) is :outside_window
  expect inbox.send("a", 10, 0, run: 5) is :held and inbox.drain() == ["a10"]
  expect inbox.send("a", 1, 0, run: 6) is :held and inbox.drain() == ["a1"]
}

type Few = Int where 1 <= it <= 4

test "however reports are lost, repeated and shuffled, each comes out once and in order" (
  arrivals: List<(Bool, Few)>,
) {
  var inbox = two_controllers(), taken = List<Text>()
  resent = List.filled_by(8, i => (i < 4, Few(i % 4 + 1)))
  for (is_a, number) in arrivals + resent {
    _ = if is_a {
      inbox.send("a", number, number * 100)
    } else {
      inbox.send("b", number, number * 100 + 50)
    }

    taken.append(inbox.drain())
  }

  expect taken + inbox.drain(max_silence) == ["a1", "b1", "a2", "b2", "a3", "b3", "a4", "b4"]
}
