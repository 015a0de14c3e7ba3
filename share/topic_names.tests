import ./blanks { looks_blank }

// `Spelling.name_to_save` relies on this.
test "a character's key looks blank exactly when the character does" {
  for code in 0..0x110000 {
    name: Text = "{Char.of(code) else continue}"
    expect looks_blank(topic_key(name)) == looks_blank(name)
  }
}
