// How days and dates are put into words.
import time { Date }
import ../../src/records { Action, Verdict }

pub fn days(count: Int) -> Text { count.with_noun("day", "days") }

// This counts in days however far off it is, since intervals do.
pub fn from_today(offset: Int) -> Text {
  match offset {
    -1 => "yesterday"
    0 => "today"
    1 => "tomorrow"
    else => if offset < 0 { "{days(-offset)} ago" } else { "in {days(offset)}" }
  }
}

pub fn relative(day: Date, today: Date) -> Text { from_today(time.days_between(today, day)) }

// What a check would do to a page's interval.
pub fn effect(before: Int, after: Int) -> Text {
  if before == after {
    return "The interval stays at {days(after)}, which is the limit."
  }

  "The interval goes from {before} to {days(after)}."
}

pub table verdict(given: Verdict) -> Str {
  :confirmed => "Confirmed"
  :corrected => "Corrected"
}

pub table action(done: Action) -> Str {
  :added        => "Added"
  :confirmed    => "Confirmed"
  :corrected    => "Corrected"
  :doubted      => "Doubted"
  :moved        => "Moved"
  :archived     => "Archived"
  :restored     => "Restored"
  :words_hidden => "Words hidden"
  :words_shown  => "Words shown again"
}
