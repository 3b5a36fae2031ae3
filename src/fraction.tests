fn over(part: u64, whole: u64) -> Fraction { Fraction(Nat.from_u64(part), Nat.from_u64(whole)) }

test "a fraction is shown in lowest terms" {
  expect "{over(6, 8)} {over(0, 7)} {over(7, 7)}" == "3/4 0 1"

  huge = Nat.from_u64(7).pow(100)
  expect Fraction(huge, huge.shl(1)) == over(1, 2)
}

test "a percentage is rounded to the nearest tenth" {
  expect over(1, 3).percent() == "33.3%"
  expect over(2, 3).percent() == "66.7%"
  expect over(1, 2000).percent() == "0.1%"
}

test "every percentage out of 400 or 2,000 is rounded to the nearest tenth, halves up" {
  whole = each(400, 2000)
  for part in 1..whole - 1 {
    tenths = (2000 * part + whole) / (2 * whole)
    expect over(u64(part), u64(whole)).percent() == "{tenths / 10}.{tenths % 10}%"
  }
}

test "only an impossible chance is 0%, and only a certain one is 100%" {
  expect over(0, 5).percent() == "0.0%"
  expect over(1, 2001).percent() == "<0.1%"
  expect over(1999, 2000).percent() == ">99.9%"
  expect over(5, 5).percent() == "100.0%"
}

test "Euclid's way gives the same lowest terms" (part: Nat, whole: Nat, factor: u64) {
  if whole.is_zero() or factor == 0 { return }
  scale = Nat.from_u64(factor)
  expect Fraction.by_euclid(part.mul(scale), whole.mul(scale)) == Fraction(part, whole)
}
