pub const unseen: List<Text> = [
  "\u{ad}",
  "\u{200b}",
  "\u{200e}",
  "\u{200f}",
  "\u{2060}",
  "\u{feff}",
]

test "a character looks blank exactly when it's blank or one of the unseen six" {
  for code in 0..0x10000 {
    text: Text = "{Char.of(code) else continue}"
    expect looks_blank(text) == (text.is_blank() or unseen.has(text))
  }
}
