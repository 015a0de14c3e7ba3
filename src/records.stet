// What's saved about each page.
import time { Date }
import server/store
import ../share/blanks { looks_blank }
import ../share/intervals { Days }
import ../share/wording { Topic, Wording }
import ./schedule { Schedule }

pub data Page {
  wording: Wording,
  topic: Topic,
  schedule: Schedule,
  last_check: Check? = none,   // Its day is `schedule.since`.
  corrected_by: Text? = none,  // Who made the latest correction.
  times_doubted: Int = 0,
  is_archived: Bool = false,
  revision: Int = 0,       // The number of the latest entry in its history.
  hidden: List<Int> = [],  // The numbers of the entries whose words are hidden from readers.
}

pub type Verdict = confirmed | corrected
pub data Check { user_id: Text, verdict: Verdict }

pub type Action =
  | added
  | confirmed
  | corrected
  | doubted
  | moved
  | archived
  | restored
  | words_hidden
  | words_shown

pub table Action.verdict(self) -> Verdict? {
  :confirmed => :confirmed
  :corrected => :corrected
  else       => none
}

// One thing that someone did to a page.
pub data Entry {
  action: Action,
  user_id: Text,
  day: Date,
  note: Text,
  interval_before: Days,
  interval_after: Days,
  about: Int? = none,  // The number of the entry whose words this one hid or showed.
}

// Whether it has a doubt's reason or a checker's note. A move's note is written by the server.
pub fn Entry.has_words(self) -> Bool {
  @action is :doubted | :confirmed | :corrected and not looks_blank(@note)
}

pub data EntryIndexes { doubter: store.Index<Text> }

pub EntryIndexes is store.Indexes<(Text, Int), Entry> {
  fn add_keys(edit self, _key: (Text, Int), entry: Entry) {
    if entry.action is :doubted { @doubter.add(entry.user_id) }
  }
}

pub data Correction { before: Wording, after: Wording }
