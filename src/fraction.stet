// Exact fractions, for showing chances. The arithmetic itself is done in whole tickets.
import big { Nat }

// Always in lowest terms, so `==` compares values.
pub type Fraction { pub readonly numerator: Nat, pub readonly denominator: Nat }
  claim @denominator.value() > 0

pub Fraction is Equal

pub fn Fraction.new(part: Nat, whole: Nat) -> Fraction {
  require not whole.is_zero()
  claim result.equals(part.value(), whole.value())

  common = part.gcd(whole)
  Fraction { numerator: divide_exactly(part, common), denominator: divide_exactly(whole, common) }
}

// Gives what `new` does, but is proved to return, which `Nat.gcd` isn't. It's the slower of the two
// when both numbers are long.
pub fn Fraction.by_euclid(part: Nat, whole: Nat) -> Fraction {
  proved require whole.value() > 0
  claim never panics except ["deep recursion"]
  claim terminates
  claim result.equals(part.value(), whole.value())

  common = common_factor(part, whole)
  Fraction { numerator: divide_exactly(part, common), denominator: divide_exactly(whole, common) }
}

pub spec fn Fraction.equals(self, part: Int, whole: Int) -> Bool {
  @numerator.value() * whole == part * @denominator.value()
}

fn common_factor(part: Nat, whole: Nat) -> Nat {
  proved require whole.value() > 0
  claim divides(result.value(), part.value()) and divides(result.value(), whole.value())

  var dividend = part, divisor = whole
  while dividend.div_rem(divisor) is some(division) {
    invariant euclid(dividend.value(), divisor.value()) == euclid(part.value(), whole.value())
    decreases divisor.value()

    dividend = replace(edit divisor, division.remainder)
  }

  proof euclid_divides_both(part.value(), whole.value())
  dividend
}

spec fn divides(factor: Int, number: Int) -> Bool { factor > 0 and number % factor == 0 }

spec fn euclid(a: Int, b: Int) -> Int {
  require a >= 0, b >= 0
  decreases b

  if b == 0 { a } else { euclid(b, a % b) }
}

proof fn euclid_divides_both(a: Int, b: Int) {
  require a >= 0, b >= 0, a + b > 0
  decreases b
  claim divides(euclid(a, b), a) and divides(euclid(a, b), b)

  if b > 0 { euclid_divides_both(b, a % b) }
}

fn divide_exactly(number: Nat, factor: Nat) -> Nat {
  claim result.value() * factor.value() == number.value()

  division = number.div_rem(factor) else panic("a common factor isn't zero")
  if not division.remainder.is_zero() { panic("a common factor leaves no remainder") }
  division.quotient
}

pub Fraction is Shown {
  fn text(self) -> Text {
    if @denominator == Nat.from_u64(1) { "{@numerator}" } else { "{@numerator}/{@denominator}" }
  }
}

// Rounds to a tenth of a percent, but never makes a chance look impossible or certain if it isn't.
pub fn Fraction.percent(self) -> Text {
  scaled = @numerator.to_integer().mul_int(1000)
  tenths =
    scaled.div_rounded(@denominator.to_integer(), :half_up) else panic("a denominator isn't zero")
  if tenths.is_zero() and not @numerator.is_zero() { return "<0.1%" }
  if tenths.to_int() == 1000 and @numerator.compare(@denominator) < 0 { return ">99.9%" }

  digits = tenths.decimal().pad_start(2, '0')
  "{digits[..digits.size - 1]}.{digits.last_bytes(1)}%"
}
