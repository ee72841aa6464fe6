// People and machines go by name on every screen, so their names have to differ to the eye.
import calls
import unicode
import server/account as server_account { is_visible_name }

// These have nothing to draw, though Unicode doesn't say to ignore them: an empty Braille cell, the
// object replacement character, two Egyptian blanks, a Khitan filler and a null notehead.
fn is_blank_symbol(c: Char) -> Bool {
  c is '\u{2800}' | '\u{FFFC}' | '\u{13441}' | '\u{13442}' | '\u{16FE4}' | '\u{1D159}'
}

// Names have the same key if they differ only in case, spacing, characters that don't show, or a
// letter's form, such as a ligature.
pub fn key_of(name: Str) -> Text {
  var shown = ""
  for c in unicode.nfkc(name).chars {
    if not unicode.is_default_ignorable(c) and not is_blank_symbol(c) { shown.push_char(c) }
  }

  unicode.name_key(single_spaced(shown))
}

// A key can't allow for every such character, since one of them reverses the letters after it.
pub fn check_visible(name: Str) {
  // `single_spaced` takes U+FEFF for a space, so `is_visible_name` never sees that.
  has_blank = name.chars.any(c => is_blank_symbol(c) or c == '\u{FEFF}')
  if has_blank or not is_visible_name(single_spaced(name)) {
    fail calls.invalid("That name has a character that doesn't show. Type it again.", field: "name")
  }
}

fn single_spaced(name: Str) -> Text { unicode.words(name).join(" ") }
