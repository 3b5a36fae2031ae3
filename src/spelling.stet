// Compares text that people typed or pasted by what they can see of it.
import unicode

const blank_braille: Char = '\u{2800}'

// Leaves out the surrounding spaces, and invisible characters such as direction marks. The blank
// Braille pattern becomes a space, though Unicode calls it a symbol.
pub fn visible_part(text: Str) -> Text {
  var visible = ""
  for char in text.chars {
    if not is_invisible(char) {
      visible.push_char(if char == blank_braille { ' ' } else { char })
    }
  }

  unicode.trim(visible)
}

// README.md lists these. Unicode's property leaves out the three annotation marks.
fn is_invisible(char: Char) -> Bool {
  unicode.is_default_ignorable(char) or char is '\u{fff9}'..='\u{fffb}'
}

// Two names are the same if their keys are. Case doesn't count, nor how an accent was typed, and
// any run of white space between words counts as one space.
pub fn key(name: Str) -> Text {
  // Trimming first shows the prover that a name keeps its key when it's stored.
  folded = unicode.name_key(visible_part(unicode.trim(name)))
  unicode.words(folded).join(" ")
}

// Names sort by the code points of this. A key is in lower case already, except in Cherokee.
pub fn sort_key(name: Str) -> Text { unicode.lower(key(name)) }
