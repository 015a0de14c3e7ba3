// When a page is due. Nothing here reads the store or the clock.
import time { Date }
import ../share/intervals { Days, Limits }

pub data Schedule {
  earned: Days,              // The interval that the last check gave, under the limits of that day.
  since: Date,               // The day of the last check, or else the day that the page was added.
  doubted_on: Date? = none,  // The day of the oldest doubt that no check has settled.
}

// The limits are applied as a schedule is read, so new ones need no change to the pages.
pub fn Schedule.interval(self, limits: Limits) -> Days {
  claim result == max(limits.shortest, min(@earned, limits.longest))

  limits.fit(@earned)
}

// This is 0 on the day of the review, and negative once that's overdue.
pub fn Schedule.days_left(self, limits: Limits, today: Date) -> Int {
  by_interval = @interval(limits) - time.days_between(@since, today)
  doubted_on = @doubted_on else return by_interval

  // A change of time zone can leave a doubt dated tomorrow, and it's still due now.
  min(by_interval, min(0, time.days_between(today, doubted_on)))
}

pub fn Schedule.is_due(self, limits: Limits, today: Date) -> Bool {
  spec days_unchecked = today.day_number() - @since.day_number()
  claim result == (@doubted_on is not none or days_unchecked >= @interval(limits))

  // Whatever it has earned, no page is trusted for longer than the person in charge allows, and
  // none that's undoubted takes a checker's time sooner.
  claim if days_unchecked >= limits.longest { result }
  claim if days_unchecked < limits.shortest and @doubted_on is none { not result }

  @days_left(limits, today) <= 0
}

// Whether the page would be due with no doubt.
pub fn Schedule.has_run_out(self, limits: Limits, today: Date) -> Bool {
  claim result == (today.day_number() >= @since.day_number() + @interval(limits))

  time.days_between(@since, today) >= @interval(limits)
}

pub fn Schedule.due_on(self, limits: Limits, today: Date) -> Date {
  today.plus_days(@days_left(limits, today)) else panic("a review is due before the year 10000")
}

pub fn Schedule.confirmed(self, limits: Limits, today: Date) -> Schedule {
  claim not result.is_due(limits, today)

  // A page that proves right is never checked more often for it.
  claim result.interval(limits) >= @interval(limits)

  Schedule { earned: limits.doubled(@interval(limits)), since: today }
}

pub fn Schedule.corrected(self, limits: Limits, today: Date) -> Schedule {
  claim not result.is_due(limits, today)

  // A page that needed fixing is never trusted for longer.
  claim result.interval(limits) <= @interval(limits)

  Schedule { earned: limits.halved(@interval(limits)), since: today }
}

pub fn Schedule.doubted(self, today: Date) -> Schedule {
  Schedule { ..self, doubted_on: @doubted_on else today }
}

// A doubt never sends an overdue page back down the queue.
pub proof fn doubt_never_delays(schedule: Schedule, limits: Limits, flagged_on: Date, today: Date) {
  claim schedule.doubted(flagged_on).days_left(limits, today)
    <= min(0, schedule.days_left(limits, today))
}
