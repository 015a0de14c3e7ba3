// What people write. A form shows the message that follows each `where`.
import json { Json }
import ./blanks { looks_blank }
import ./topic_names { tidied }

pub type Title = Text
  where not it.is_blank() and it.char_count() <= 120, "Enter a title of up to 120 characters."

pub type Body = Text
  where not it.is_blank() and it.char_count() <= 20_000,
    "Write the page, in up to 20,000 characters."

pub type Topic = Text
  where not it.is_blank() and it.char_count() <= 40, "Enter a topic of up to 40 characters."

// Those three types have to fit what's already saved. So it's the mutations that refuse one that
// `looks_blank`, in the same words, which a `where` can't take from a constant.
pub const title_needed = "Enter a title of up to 120 characters."
pub const body_needed = "Write the page, in up to 20,000 characters."
pub const topic_needed = "Enter a topic of up to 40 characters."

// A topic's name as a form sends it, before it's `tidied`.
pub type TypedTopic = Text
  where not it.is_blank() and tidied(it).char_count() <= 40, "Enter a topic of up to 40 characters."

pub type Note = Text where it.char_count() <= 500, "Keep the note to 500 characters."

pub type Reason = Text
  where not looks_blank(it) and it.char_count() <= 500,
    "Say what seems wrong, in up to 500 characters."

// The part of a page that a checker vouches for.
pub data Wording { title: Title, body: Body }

pub Wording is Json
