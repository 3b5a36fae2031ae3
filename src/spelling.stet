// Compares text that people typed or pasted by what they can see of it.
import unicode

// Leaves out the surrounding spaces, and invisible characters such as direction marks.
pub fn visible_part(text: Str) -> Text {
  var visible = ""
  for char in text.chars {
    if not unicode.is_default_ignorable(char) { visible.push_char(char) }
  }

  unicode.trim(visible)
}

// Two names are the same if their keys are. Case doesn't count, nor how an accent was typed, and
// any run of white space between words counts as one space.
pub fn key(name: Str) -> Text {
  // Trimming first shows the prover that a name keeps its key when it's stored.
  folded = unicode.name_key(visible_part(unicode.trim(name)))
  unicode.words(folded).join(" ")
}

// Names sort by the code points of this. A key is in lower case already, except in Cherokee.
pub fn sort_key(name: Str) -> Text { unicode.lower(key(name)) }
