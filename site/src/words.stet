// How days and dates are put into words.

pub fn days(count: Int) -> Text { count.with_noun("day", "days") }

// This counts in days however far off it is, since intervals do.
pub fn from_today(offset: Int) -> Text {
  match offset {
    -1 => "yesterday"
    0 => "today"
    1 => "tomorrow"
    else => if offset < 0 { "{days(-offset)} ago" } else { "in {days(offset)}" }
  }
}
