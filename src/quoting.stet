// Writes text that people typed so that a reader can tell exactly what it was.
import json
import unicode
import ./spelling { is_invisible, visible_part }

// Returns the seed as it is if retyping what's seen would give it back, and otherwise in quotes.
// What looks alike depends on the font, so only printable ASCII is shown as itself.
pub fn seed(text: Str) -> Text {
  claim is_printable_ascii(result.bytes)

  // A seed with a quote or a backslash could pass for another one's quoted form.
  has_plain_bytes = text.bytes.all(byte => byte is ' '..='~' and byte is not '"' | '\\')
  has_plain_spacing = unicode.words(text).join(" ") == text
  if has_plain_bytes and has_plain_spacing { text } else { quote(text, char => char is ' '..='~') }
}

spec fn is_printable_ascii(text: [u8]) -> Bool {
  every byte in text { ' ' <= byte <= '~' }
}

// Quotes a name that a table would garble, or that could pass for several names, for a quoted one
// or for "(no place)". Many scripts need joiners or wide spaces, so those aren't a reason to.
pub fn name(text: Str) -> Text {
  is_misleading = text.has(';') or visible_part(text).get(0) is some('"' | '(')
  if is_misleading or text.chars.any(is_garbled) { quote(text, needs_no_escape) } else { text }
}

// `unicode.format_table` leaves out these three direction marks, and shows the rest as U+FFFD.
fn is_garbled(char: Char) -> Bool {
  char.is_unsafe_to_print() and char is not '\u{61c}' | '\u{200e}' | '\u{200f}'
}

// A quoted name has escapes for more than the invisible characters. Controls, unusual spaces, and
// private or unassigned characters all count in a name, but a reader couldn't tell which was there.
// The blank Braille pattern is a symbol to Unicode, so it's printed as it is.
fn needs_no_escape(char: Char) -> Bool { unicode.is_printable(char) and not is_invisible(char) }

// Returns a JSON string that has an escape for a second space, and for whatever isn't plain.
fn quote(text: Str, is_plain: fn(Char) -> Bool) -> Text {
  var quoted = ""
  for char in json.quote(text).chars {
    if not is_plain(char) or (char == ' ' and quoted.ends_with(" ")) {
      for unit in "{char}".to_utf16() { quoted.add(`\u` + Int(unit).hex(4)) }
    } else {
      quoted.push_char(char)
    }
  }

  quoted
}
