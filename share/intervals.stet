// How a page's review interval grows and shrinks.

pub type Days = Int where 1 <= it <= 3_650, "Enter a whole number of days, from 1 to 3,650."

// `starting` is the interval of a page that has just been added.
pub data Limits { shortest: Days, starting: Days, longest: Days }
  where shortest <= starting <= longest

pub fn Limits.fit(self, days: Int) -> Days {
  claim @shortest <= result <= @longest
  claim if @shortest <= days <= @longest { result == days }

  days.clamp(@shortest, @longest)
}

pub fn Limits.doubled(self, interval: Days) -> Days { @fit(interval * 2) }
pub fn Limits.halved(self, interval: Days) -> Days { @fit(interval / 2) }
