// What people write. A form shows the message that follows each `where`.
import json { Json }

pub type Title = Text
  where not it.is_blank() and it.char_count() <= 120, "Enter a title of up to 120 characters."

pub type Body = Text
  where not it.is_blank() and it.char_count() <= 20_000,
    "Write the page, in up to 20,000 characters."

pub type Topic = Text
  where not it.is_blank() and it.char_count() <= 40, "Enter a topic of up to 40 characters."

pub type Note = Text where it.char_count() <= 500, "Keep the note to 500 characters."

pub type Reason = Text
  where not it.is_blank() and it.char_count() <= 500,
    "Say what seems wrong, in up to 500 characters."

// The part of a page that a checker vouches for.
pub data Wording { title: Title, body: Body }

pub Wording is Json

// A stray space or line at either end makes no difference to a reader.
pub fn Wording.reads_like(self, other: Wording) -> Bool {
  @title.trim() == other.title.trim() and @body.trim() == other.body.trim()
}
