// The checkers' load in the coming weeks.
import fields
import time { Date }
import server/backend { Now, User }
import ../share/intervals { Limits }
import ./access
import ./records { Page }
import ./schedule { Schedule }
import ./state { State }

const week_count = 8

// A repeat is a review after the page's next one. It's only an estimate, since its day depends on
// how the earlier checks turn out.
pub data Review { id: Text, title: Text, topic: Text, day: Date, is_repeat: Bool }

pub Review is fields.Fields

pub data Week { monday: Date, scheduled: Int = 0, repeats: Int = 0 }

// The first week is the rest of this one. What's due now isn't in any of them.
pub data Load { due_now: Int, weeks: List<Week> }

// This goes by topic alone, whatever the passes and whoever may confirm.
pub type Whose = everyone | keeper(Text) | no_keeper

export query load(user: User, db: State, now: Now, whose: Whose = :everyone) -> Load {
  (pages, today) = (pages_of(db, user, whose), db.today(now))
  var weeks = List.filled_by(week_count, i => Week {
    monday: today.monday().plus_days(7 * i) else panic("it's before the year 10000"),
  })

  for review in coming_reviews(pages, db.limits, today) {
    edit week = weeks[week_of(review.day, today)]
    if review.is_repeat { week.repeats += 1 } else { week.scheduled += 1 }
  }

  due_now = pages.count(((_, page)) => page.schedule.is_due(db.limits, today))
  Load { due_now, weeks }
}

// With no week, it's the first that has a review.
export query reviews_in(
  user: User,
  db: State,
  now: Now,
  week: Int?,
  whose: Whose = :everyone,
) -> List<Review> {
  today = db.today(now)
  reviews = coming_reviews(pages_of(db, user, whose), db.limits, today)
  shown = week else week_of(reviews.map(review => review.day).min() else today, today)
  reviews
    .filter(review => week_of(review.day, today) == shown)
    .sorted_by(review => (review.day, review.title[..]))
}

// This week is 0.
fn week_of(day: Date, today: Date) -> Int { time.days_between(today.monday(), day) / 7 }

fn pages_of(db: State, user: User, whose: Whose) -> List<(Text, Page)> {
  access.require_checker(user)
  var pages = access.pages(db, user)
  pages.retain(((_, page)) => match whose {
    :everyone => true
    :keeper(user_id) => db.keepers_of(page.topic).has(user_id)
    :no_keeper => db.keepers_of(page.topic).is_empty()
  })

  pages
}

fn coming_reviews(pages: [(Text, Page)], limits: Limits, today: Date) -> List<Review> {
  var reviews = List<Review>()
  for (id, page) in pages {
    due_on = page.schedule.due_on(limits, today)
    for day in review_days(page.schedule, limits, today) {
      reviews.push(Review {
        id,
        title: page.wording.title,
        topic: page.topic,
        day,
        is_repeat: day != due_on,
      })
    }
  }

  reviews
}

// The days after today on which a page would fall due, if it were always confirmed without delay.
fn review_days(schedule: Schedule, limits: Limits, today: Date) -> List<Date> {
  var days = List<Date>()
  var expected = if schedule.is_due(limits, today) {
    schedule.confirmed(limits, today)
  } else {
    schedule
  }

  loop {
    day = expected.due_on(limits, today)
    if week_of(day, today) >= week_count { return days }
    days.push(day)
    expected = expected.confirmed(limits, day)
  }
}
