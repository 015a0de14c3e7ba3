// What the person in charge sets for the whole office.
import calls { Edit }
import text_search
import tzdata
import server/backend { Now, Staff, User }
import ../share/intervals { Limits }
import ./access
import ./state { State }

export query limits(user: User, db: State) -> Limits {
  access.require_checker(user)
  db.limits
}

// allow(mass-assignment): An admin sets every one of the limits.
export mutation set_limits(_: Staff, edit db: State, change: Edit<Limits>) -> Limits {
  db.limits = change.over(db.limits)
  db.limits
}

pub data DueCounts { as_saved: Int, as_tried: Int }

// How many pages would be due today under other limits.
// allow(mass-assignment): These limits aren't saved.
export query try_limits(staff: Staff, db: State, now: Now, tried: Limits) -> DueCounts {
  today = db.today(now)
  schedules = access.pages(db, User.of_staff(staff)).map(((_, page)) => page.schedule)
  DueCounts {
    as_saved: schedules.count(schedule => schedule.is_due(db.limits, today)),
    as_tried: schedules.count(schedule => schedule.is_due(tried, today)),
  }
}

export query time_zone(_: Staff, db: State) -> Text { db.time_zone }

// The first few zones whose names have what was typed.
export query find_time_zones(_: Staff, typed: Text) -> List<Text> {
  wanted = text_search.fold(typed.replace(" ", "_"))
  var found = tzdata.names().filter(name => text_search.fold(name).contains(wanted))
  found.truncate(20)
  found
}

// The zone is optional because its field can be cleared.
export mutation set_time_zone(_: Staff, edit db: State, change: Edit<Text?>) -> Text? {
  name = change.over(some(db.time_zone)) else ""
  if tzdata.load(name) is none { fail calls.invalid("Choose a time zone from the list.") }
  db.time_zone = name
  name
}
