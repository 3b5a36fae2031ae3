test seed {
  "4 1 6"    => "4 1 6"
  "<a/b>&'~" => "<a/b>&'~"
  `"4"`      => `"\"4\""`
  `a\b`      => `"a\\b"`
  "a\u{7f}"  => `"a\u007f"`
}

test "a quoted name has an escape for each character that a reader couldn't make out" {
  (char, shown) = each(
    ("é", "é"),
    ("\u{2800}", "\u{2800}"),
    ("\u{200b}", `\u200b`),
    ("\u{fe0f}", `\ufe0f`),
    ("\u{fff9}", `\ufff9`),
    ("\u{a0}", `\u00a0`),
    ("\u{e000}", `\ue000`),
    ("\t", `\t`),
  )
  expect name("a;{char}b") == "\"a;{shown}b\""
}
