// Few moments, so that changes often tie.
type Second = Int where 0 <= it < 8

fn timeline_of(changes: [(Second, u8)]) -> Timeline<u8> {
  var timeline = Timeline<u8> {}
  for (second, value) in changes { timeline.set(Moment.from_seconds(second), value) }
  timeline
}

fn value_at(changes: List<(Second, u8)>, second: Second) -> u8? {
  timeline_of(changes).at(Moment.from_seconds(second))
}

test value_at {
  [], 3                 => none
  [(2, 10)], 1          => none
  [(2, 10)], 2          => 10
  [(2, 10), (4, 20)], 3 => 10
  [(2, 10), (4, 20)], 4 => 20
  [(4, 20), (2, 10)], 5 => 20
  [(2, 10), (2, 20)], 2 => 20
}

test "the latest change wins, in whatever order they were recorded" (
  changes: List<(Second, u8)>,
  second: Second,
) {
  var latest: (Second, u8)? = none
  for change in changes {
    if (latest?.0 else 0) <= change.0 <= second { latest = change }
  }

  expect value_at(changes, second) == latest?.1
}
