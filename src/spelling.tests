// Which names are the same, and which are blank. Most of these ask a roster, as a caller would.
import ./roster { Roster, Student, two_projects }
import ./sample_text { Gap, InvisibleChar }

// The second spelling finds the first one's project, and can't enter or be ranked beside it.
fn check_same_name(name: Str, again: Str) {
  var roster = two_projects()
  roster.add_project(name, 1)
  roster.add_student(name, [again])
  expect roster.add_student(again, []) fails :duplicate_student(_)
  expect roster.add_project(again, 1) fails :duplicate_project(_)
  expect roster.add_student("Bo", [name, again]) fails :ranked_twice(_)
  expect roster.students == [Student { name, ranking: [2] }] and roster.projects[2].name == name
}

test "any other character makes a different name" (char: Char) {
  if sample_text.is_invisible(char) { return }
  var roster = two_projects()
  roster.add_student("Ann", [])
  expect roster.add_student("An{char}n", []) succeeds
}

test "however the gaps in a name are typed, it enters once and finds its project" (gaps: [Gap; 4]) {
  [a, b, c, d] = gaps
  name = "Zoé{a.spelling()}van{b.spelling()}Dam"
  again = "ZOE\u{301}{c.spelling()}Van{d.spelling()}dam"
  check_same_name(name, again)
  check_same_name(again, name)
}

test "where a gap is counts, and an invisible character isn't one" (
  gap: Gap,
  invisible: InvisibleChar,
) {
  var roster = Roster.new()
  roster.add_student("Le{gap.spelling()}an", [])
  expect roster.add_student("Lea{gap.spelling()}n", []) succeeds
  expect roster.add_student("Le{invisible.spelling()}an", []) succeeds
}

test "a character is a gap, or invisible, exactly if it's listed as one" {
  plane = each(0..=16)
  var wrong = List<Text>()
  for code in plane * 0x10000..(plane + 1) * 0x10000 {
    char = Char.of(u32(code)) else continue
    joined = key("a{char}b")
    listed = (sample_text.is_white_space(char), sample_text.is_invisible(char))
    if (joined == "a b", joined == "ab") != listed { wrong.push(code.hex(4)) }
  }

  expect wrong == []
}

test "a character is blank, and has an empty key, exactly if it's a gap or invisible" {
  plane = each(0..=16)
  var wrong = List<Text>()
  for code in plane * 0x10000..(plane + 1) * 0x10000 {
    char = Char.of(u32(code)) else continue
    is_listed = sample_text.is_white_space(char) or sample_text.is_invisible(char)
    if is_blank("{char}") != is_listed or key("{char}").is_empty() != is_listed {
      wrong.push(code.hex(4))
    }
  }

  expect wrong == []
}

test "no gap or invisible character around a name makes another, and alone it's blank" (
  gap: Gap,
  invisible: InvisibleChar,
) {
  var roster = two_projects()
  roster.add_student("Ann", [])
  for blank in [gap.spelling(), invisible.spelling()] {
    expect roster.add_student("{blank}Ann", []) fails :duplicate_student(_)
    expect roster.add_student("Ann{blank}", []) fails :duplicate_student(_)
    expect roster.add_project("{blank}Chat{blank}", 1) fails :duplicate_project(_)
    expect roster.add_student(blank, []) fails :blank_name
    expect roster.add_project(blank, 1) fails :blank_name
  }
}

type Retyping = upper | lower | turkish_upper | turkish_lower | composed | decomposed

table retyped(name: Str, retyping: Retyping) -> Text {
  _ | :upper         => unicode.upper(name)
  _ | :lower         => unicode.lower(name)
  _ | :turkish_upper => unicode.upper(name.replace("i", "İ"))
  _ | :turkish_lower => unicode.lower(unicode.nfc(name).replace("İ", "i").replace("I", "ı"))
  _ | :composed      => unicode.nfc(name)
  _ | :decomposed    => unicode.nfd(name)
}

// Parts of a name whose case is hard to change, and marks that may fall on them.
table NamePart   | spelling: Str {
  small_i        | "i"
  capital_i      | "I"
  dotless_i      | "ı"
  dotted_capital | "İ"
  circumflex_i   | "î"
  ligature       | "\u{fb01}"
  sharp_s        | "ß"
  sigma          | "Σ"
  dot_above      | "\u{307}"
  dot_below      | "\u{323}"
  acute          | "\u{301}"
  zero_width     | "\u{200b}"
}

test "however often a name is retyped in another case, it enters only once" (
  parts: List<NamePart>,
  retypings: List<Retyping>,
) {
  name = "A" + parts.map(each => each.spelling).join("")
  var again = copy name
  for retyping in retypings {
    again = retyped(again, retyping)
    check_same_name(name, again)
  }
}

test "every letter is the same in its other cases" {
  retyping = each(Retyping.all)
  for code in 0..0x20000 {
    char = Char.of(u32(code)) else continue
    if unicode.is_upper(char) or unicode.is_lower(char) or unicode.lower_char(char) != char {
      check_same_name("{char}", retyped("{char}", retyping))
    }
  }
}

test "the four kinds of i are one letter, however the dot was typed" {
  spellings = ["i", "I", "ı", "İ", "i\u{307}", "I\u{307}", "ı\u{307}", "I\u{200b}\u{307}"]
  accent = each("", "\u{301}", "\u{323}")
  check_same_name("S{each(spellings)}{accent}la", "S{each(spellings)}{accent}la")
}

test "any other accent makes another name, and so does a dot on another letter" {
  (name, other) = each(
    ("Νίκος", "ΝΙΚΟΣ"),
    ("Ali", "Alî"),
    ("Alí", "Alì"),
    ("Vi", "Vị"),
    ("Iza", "Iża"),
    ("Li a", "Li \u{307}a"),
  )
  var roster = Roster.new()
  roster.add_student(name, [])
  expect roster.add_student(other, []) succeeds
}

test "a letter from another alphabet makes another name" {
  var roster = Roster.new()
  roster.add_student("Ann", [])
  expect roster.add_student("\u{410}nn", []) succeeds
}
