// Where a page stands today, as every list and screen shows it.
import fields
import time { Date }
import ../share/intervals { Limits }
import ../share/wording { Topic }
import ./records { Page }

pub type Status = doubted | overdue | due_today | new | up_to_date | archived

pub data Summary {
  key id: Text,
  title: Text,
  topic: Topic,
  status: Status,
  last_checked: Date?,
  interval: Int,
  due_on: Date,
  days_left: Int,
}

pub Summary is fields.Fields

pub fn Summary.new(id: Str, page: Page, limits: Limits, today: Date) -> Summary {
  days_left = page.schedule.days_left(limits, today)
  Summary {
    id,
    title: page.wording.title,
    topic: page.topic,
    status: status(page, days_left),
    last_checked: page.last_check.map(_ => page.schedule.since),
    interval: page.schedule.interval(limits),
    due_on: page.schedule.due_on(limits, today),
    days_left,
  }
}

fn status(page: Page, days_left: Int) -> Status {
  if page.is_archived { return :archived }
  if page.schedule.doubted_on is not none { return :doubted }
  if days_left < 0 { return :overdue }
  if days_left == 0 { return :due_today }
  if page.last_check is none { :new } else { :up_to_date }
}
