// How a name looks to whoever reads it.
import calls
import unicode

// Two names have the same key if they differ only in case, in invisible characters, or in the
// spaces that part their words. Letters that look alike in two alphabets stay different.
pub fn key(name: Str) -> Text {
  var seen = ""
  for c in name.chars {
    if is_gap(c) { seen.push(' ') } else if not is_hidden(c) { seen.push_char(c) }
  }

  unicode.name_key(unicode.words(seen).join(" "))
}

pub fn is_visible(name: Str) -> Bool {
  for c in name.chars {
    if not is_gap(c) and not is_hidden(c) { return true }
  }

  false
}

// An earlier release saved blank names, which would leave a link with nothing to press.
pub fn shown(name: Str) -> Text {
  if is_visible(name) { name } else { "(no name)" }
}

pub fn check_visible(name: Str) {
  if not is_visible(name) {
    fail calls.invalid("Enter a name that can be seen.", field: "name")
  }
}

// Unicode doesn't call the Hangul fillers, the empty braille cell or the null notehead spaces, but
// each is drawn as one.
fn is_gap(c: Char) -> Bool {
  c.is_space() or c is '\u{115f}' | '\u{1160}' | '\u{3164}' | '\u{ffa0}' | '\u{2800}' | '\u{1d159}'
}

// The ranges are the control characters, and the marks that stand for an annotation or an object.
fn is_hidden(c: Char) -> Bool {
  unicode.is_default_ignorable(c)
    or c is '\u{0}'..='\u{1f}' | '\u{7f}'..='\u{9f}' | '\u{fff9}'..='\u{fffc}'
}
