// Unicode files these as symbols, letters or marks, but defines each as having nothing to draw.
const drawn_blank = [
  '\u{2800}',   // Braille pattern blank
  '\u{FFFC}',   // Object replacement character
  '\u{13441}',  // Egyptian hieroglyph full blank
  '\u{13442}',  // Egyptian hieroglyph half blank
  '\u{16FE4}',  // Khitan small script filler
  '\u{1D159}',  // Musical symbol null notehead
]

fn is_hidden(c: Char) -> Bool { unicode.is_default_ignorable(c) or drawn_blank.has(c) }

pub fn hidden_characters() -> List<Char> {
  var found = List<Char>()
  for code in 0..0xF_0000 {
    c = Char.of(code) else continue
    if is_hidden(c) { found.push(c) }
  }

  found
}

// Returns other spellings of `first` and `last` with a space between, which a screen shows alike.
pub fn lookalikes(first: Str, last: Str) -> List<Text> {
  var found = List<Text>()
  for code in 0..0xF_0000 {
    c = Char.of(code) else continue
    if c.is_space() or is_hidden(c) {
      found.append(["{c}{first} {last}", "{first} {c}{last}", "{first} {last}{c}"])
    }

    if c.is_space() and c != ' ' { found.push("{first}{c}{last}") }
  }

  // This makes a screen show what follows from right to left.
  backwards = "{first} {last}".bytes.reversed().utf8_lossy()
  found + ["\u{202E}{backwards}"]
}

test "a character that doesn't show is refused anywhere in a name, even one that isn't taken" {
  for c in hidden_characters() {
    for name in ["{c}", "{c}Kemi", "Ke{c}mi", "Kemi{c}"] {
      expect check_visible(name) fails e and e.kind is :invalid
    }
  }
}
