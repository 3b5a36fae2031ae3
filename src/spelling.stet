// Compares text that people typed or pasted by what they can see of it.
import unicode

const blank_braille: Char = '\u{2800}'
const dot_above: Char = '\u{307}'

// Leaves out the surrounding spaces, and invisible characters such as direction marks. The blank
// Braille pattern becomes a space, though Unicode calls it a symbol.
pub fn visible_part(text: Str) -> Text {
  var visible = ""
  for char in text.chars {
    if not is_invisible(char) {
      visible.push_char(if char == blank_braille { ' ' } else { char })
    }
  }

  unicode.trim(visible)
}

// Whether there's nothing to see, so that `visible_part` would leave nothing.
pub fn is_blank(text: Str) -> Bool {
  text.chars.all(char => char.is_space() or char == blank_braille or is_invisible(char))
}

// README.md lists these. Unicode's property leaves out the three annotation marks.
pub fn is_invisible(char: Char) -> Bool {
  unicode.is_default_ignorable(char) or char is '\u{fff9}'..='\u{fffb}'
}

// Whether a cell shows this ASCII word, in any case. For `any`, comparing keys would give the same
// answer, but is too slow to do for every cell.
pub fn is_keyword(cell: Str, word: Str) -> Bool { visible_part(cell).equals_no_case_ascii(word) }

// Two names are the same if their keys are.
pub fn key(name: Str) -> Text {
  // Trimming first shows the prover that a name keeps its key when it's stored.
  with_plain_i(folded(unicode.trim(name)))
}

// Names sort by the code points of this. It keeps the kinds of i apart, as published draws depend
// on the order. A folded name is in lower case already, except in Cherokee.
pub fn sort_key(name: Str) -> Text { unicode.lower(folded(name)) }

// Case doesn't count, nor how an accent was typed, and any run of white space between words counts
// as one space.
fn folded(name: Str) -> Text {
  unicode.words(unicode.name_key(visible_part(name))).join(" ")
}

// Turkish pairs I with ı and İ with i, and English I with i, so all four have to be one letter.
// Folding has left İ as an i with a dot above, which may follow its other accents.
fn with_plain_i(take folded_name: Text) -> Text {
  if folded_name.bytes.is_ascii() { return folded_name }

  var plain = "", is_on_i = false
  for char in unicode.nfd(folded_name).chars {
    if unicode.category(char) is not :nonspacing_mark { is_on_i = char is 'i' | 'ı' }
    if is_on_i and char == dot_above { continue }
    plain.push_char(if char == 'ı' { 'i' } else { char })
  }

  plain
}
