// Exact fractions, for showing chances. The arithmetic itself is done in whole tickets.
import big { Nat }

// Always in lowest terms, so `==` compares values.
pub type Fraction { pub readonly numerator: Nat, pub readonly denominator: Nat }
  claim @denominator.value() > 0

pub Fraction is Equal

pub fn Fraction.new(part: Nat, whole: Nat) -> Fraction {
  require not whole.is_zero()
  claim result.equals(part.value(), whole.value())

  common = part.gcd(whole)
  Fraction { numerator: divide_exactly(part, common), denominator: divide_exactly(whole, common) }
}

pub spec fn Fraction.equals(self, part: Int, whole: Int) -> Bool {
  @numerator.value() * whole == part * @denominator.value()
}

fn divide_exactly(number: Nat, factor: Nat) -> Nat {
  claim result.value() * factor.value() == number.value()

  division = number.div_rem(factor) else panic("a common factor isn't zero")
  if not division.remainder.is_zero() { panic("a common factor leaves no remainder") }
  division.quotient
}

pub Fraction is Shown {
  fn text(self) -> Text {
    if @denominator == Nat.from_u64(1) { "{@numerator}" } else { "{@numerator}/{@denominator}" }
  }
}

// Rounds to a tenth of a percent, but never makes a chance look impossible or certain if it isn't.
pub fn Fraction.percent(self) -> Text {
  scaled = @numerator.to_integer().mul_int(1000)
  tenths =
    scaled.div_rounded(@denominator.to_integer(), :half_up) else panic("a denominator isn't zero")
  if tenths.is_zero() and not @numerator.is_zero() { return "<0.1%" }
  if tenths.to_int() == 1000 and @numerator.compare(@denominator) < 0 { return ">99.9%" }

  digits = tenths.decimal().pad_start(2, '0')
  "{digits[..digits.size - 1]}.{digits.last_bytes(1)}%"
}
