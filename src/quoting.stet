// Writes text that people typed so that a reader can tell exactly what it was.
import json
import unicode

// Returns the seed as it is if retyping what's seen would give it back, and otherwise in quotes.
pub fn seed(text: Str) -> Text {
  in_quotes = quote(text)
  has_plain_spacing = unicode.words(text).join(" ") == text
  if has_plain_spacing and in_quotes == "\"{text}\"" { text } else { in_quotes }
}

// Returns a JSON string that has an escape for whatever can't be seen, such as a second space.
fn quote(text: Str) -> Text {
  var quoted = ""
  for char in json.quote(text).chars {
    is_hidden = not unicode.is_printable(char) or unicode.is_default_ignorable(char)
    if is_hidden or (char == ' ' and quoted.ends_with(" ")) {
      for unit in "{char}".to_utf16() { quoted.add(`\u` + Int(unit).hex(4)) }
    } else {
      quoted.push_char(char)
    }
  }

  quoted
}
