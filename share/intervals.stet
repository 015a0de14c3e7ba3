// How a page's review interval grows and shrinks.
import json { Json }

pub type Days = Int where 1 <= it <= 3_650, "Enter a whole number of days, from 1 to 3,650."

// `starting` is the interval of a page that has just been added.
pub data Limits { shortest: Days, starting: Days, longest: Days }
  where shortest <= starting <= longest,
    "A new page's interval has to be between the shortest and the longest."

// Everyone may see all of it, and an admin sets all of it.
pub Limits is Json

pub fn Limits.fit(self, days: Int) -> Days {
  claim @shortest <= result <= @longest
  claim if @shortest <= days <= @longest { result == days }

  days.clamp(@shortest, @longest)
}

pub fn Limits.doubled(self, interval: Days) -> Days { @fit(interval * 2) }
pub fn Limits.halved(self, interval: Days) -> Days { @fit(interval / 2) }

// The intervals that a new page goes through if every check takes the same step.
pub fn Limits.ladder(self, step: fn(Days) -> Days) -> List<Int> {
  var rungs = List<Int>(), days = @starting
  while not rungs.has(days) {
    rungs.push(days)
    days = step(days)
  }

  rungs
}
