// Which names mean the same topic.
import unicode
import ./blanks { without_unseen }

// A typed name with no unseen characters, and one plain space between its words.
pub fn tidied(name: Str) -> Text { unicode.words(without_unseen(name)).join(" ") }

// Every spelling of a topic has the same key. This doesn't tidy, since look-alikes that an earlier
// release saved stay apart, each with its own keepers.
pub fn topic_key(topic: Str) -> Text { unicode.name_key(topic) }
