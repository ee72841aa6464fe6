// Returns other spellings of `first` and `last` with a space between, which a screen shows alike.
pub fn lookalikes(first: Str, last: Str) -> List<Text> {
  var found = List<Text>()
  for code in 0..0xF_0000 {
    c = Char.of(code) else continue
    if c.is_space() or unicode.is_default_ignorable(c) or c == '\u{2800}' {
      found.append(["{c}{first} {last}", "{first} {c}{last}", "{first} {last}{c}"])
    }

    if c.is_space() and c != ' ' { found.push("{first}{c}{last}") }
  }

  // This makes a screen show what follows from right to left.
  backwards = "{first} {last}".bytes.reversed().utf8_lossy()
  found + ["\u{202E}{backwards}"]
}
