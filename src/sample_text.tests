// Awkward text for the tests of several modules. Its lists of characters are written out, so that
// they check spelling.stet and share nothing with it.

// Text that's hard to print, or that resembles the marks in a report.
pub type AwkwardText = List<Piece> where it.size <= 5
pub type Piece = awkward(Awkward) | other(Char)

pub table Awkward | spelling: Str {
  letter          | "a"
  space           | " "
  two_spaces      | "  "
  no_break_space  | "\u{a0}"
  blank_braille   | "\u{2800}"
  tab             | "\t"
  line_break      | "\n"
  zero_width      | "\u{200b}"
  direction_mark  | "\u{200e}"
  embedding       | "\u{202a}"
  annotation      | "\u{fff9}"
  tag             | "\u{e0041}"
  separator       | "; "
  no_place        | "(no place)"
  quote           | "\""
  backslash       | "\\"
}

pub fn spell(pieces: AwkwardText) -> Text {
  var text = ""
  for piece in pieces {
    match piece {
      :awkward(kind) => text.add(kind.spelling)
      :other(char) => text.push_char(char)
    }
  }

  text
}

// What counts as white space and as invisible. Each pair is a range's first and last character.
const white_space: List<(Int, Int)> = [
  (0x9, 0xd),
  (0x20, 0x20),
  (0x85, 0x85),
  (0xa0, 0xa0),
  (0x1680, 0x1680),
  (0x2000, 0x200a),
  (0x2028, 0x2029),
  (0x202f, 0x202f),
  (0x205f, 0x205f),
  (0x2800, 0x2800),
  (0x3000, 0x3000),
]

const invisible: List<(Int, Int)> = [
  (0xad, 0xad),
  (0x34f, 0x34f),
  (0x61c, 0x61c),
  (0x115f, 0x1160),
  (0x17b4, 0x17b5),
  (0x180b, 0x180f),
  (0x200b, 0x200f),
  (0x202a, 0x202e),
  (0x2060, 0x206f),
  (0x3164, 0x3164),
  (0xfe00, 0xfe0f),
  (0xfeff, 0xfeff),
  (0xffa0, 0xffa0),
  (0xfff0, 0xfffb),
  (0x1bca0, 0x1bca3),
  (0x1d173, 0x1d17a),
  (0xe0000, 0xe0fff),
]

fn is_among(ranges: [(Int, Int)], char: Char) -> Bool {
  ranges.any(((first, last)) => first <= Int(char) <= last)
}

pub fn is_white_space(char: Char) -> Bool { is_among(white_space, char) }

pub fn is_invisible(char: Char) -> Bool { is_among(invisible, char) }

// One of the white space characters, and one of the invisible ones. Any two numbers pick one.
pub data SpaceChar { range: u8, offset: u16 }
pub data InvisibleChar { range: u8, offset: u16 }

pub fn SpaceChar.spelling(self) -> Text { char_among(white_space, @range, @offset) }

pub fn InvisibleChar.spelling(self) -> Text { char_among(invisible, @range, @offset) }

fn char_among(ranges: [(Int, Int)], range: u8, offset: u16) -> Text {
  (first, last) = ranges[Int(range) % ranges.size]
  code = first + Int(offset) % (last - first + 1)
  char = Char.of(u32(code)) else panic("a range has only characters")
  "{char}"
}

// A run of white space, which may have invisible characters anywhere in it.
pub data Gap { before: List<Blank>, space: SpaceChar, after: List<Blank> }
pub type Blank = space(SpaceChar) | invisible(InvisibleChar)

pub fn Gap.spelling(self) -> Text {
  var text = ""
  for blank in @before + [Blank.space(@space)] + @after {
    text.add(match blank {
      :space(char) => char.spelling()
      :invisible(char) => char.spelling()
    })
  }

  text
}
