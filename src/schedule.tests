const limits = Limits { shortest: 3, starting: 14, longest: 180 }

fn march(day: time.Day) -> Date { Date { year: 2027, month: 3, day } }
fn checked_on_the_first(earned: Days) -> Schedule { Schedule { earned, since: march(1) } }

test "a confirmation doubles the interval, up to the longest" {
  (before, after) = each((3, 6), (14, 28), (90, 180), (91, 180), (180, 180))
  expect checked_on_the_first(before).confirmed(limits, march(20))
    == Schedule { earned: after, since: march(20) }
}

test "a correction halves the interval, rounded down, as far as the shortest" {
  (before, after) = each((180, 90), (45, 22), (9, 4), (7, 3), (5, 3), (3, 3))
  expect checked_on_the_first(before).corrected(limits, march(2))
    == Schedule { earned: after, since: march(2) }
}

test "an interval of one day isn't halved to nothing" {
  daily = Limits { shortest: 1, starting: 1, longest: 2 }
  expect checked_on_the_first(1).corrected(daily, march(2)).earned == 1
}

test "a check starts from the interval that today's limits allow" {
  expect checked_on_the_first(1_000).corrected(limits, march(2)).earned == 90
  expect checked_on_the_first(1).confirmed(limits, march(9)).earned == 6
}

test "a page falls due on the day that its interval ends" {
  weekly = checked_on_the_first(7)
  expect not weekly.is_due(limits, march(7)) and weekly.is_due(limits, march(8))
  expect weekly.days_left(limits, march(11)) == -3
  expect weekly.due_on(limits, march(each(1, 8, 31))) == march(8)
}

test "a doubted page is due from its oldest doubt, unless it was due before that" {
  doubted_twice = checked_on_the_first(7).doubted(march(3)).doubted(march(5))
  expect doubted_twice.due_on(limits, march(6)) == march(3)
  expect checked_on_the_first(7).doubted(march(20)).due_on(limits, march(21)) == march(8)
}

test "a doubt that's dated tomorrow is due today" {
  expect checked_on_the_first(7).doubted(march(3)).due_on(limits, march(2)) == march(2)
}
