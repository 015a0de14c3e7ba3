// A page's status, in the same word and color wherever it's shown.
import ../../src/summary { Status }

pub table label(status: Status) -> Str {
  :doubted    => "In doubt"
  :overdue    => "Overdue"
  :due_today  => "Due today"
  :new        => "New"
  :up_to_date => "Up to date"
  :archived   => "Archived"
}

table tone(status: Status) -> Literal {
  :doubted               => "danger"
  :overdue or :due_today => "warning"
  :new                   => "primary"
  :up_to_date            => "success"
  :archived              => "muted"
}

pub view StatusBadge(status: Status) { <span class="badge {tone(status)}">{label(status)}</span> }
