// Why a meal ends: each step uses up a project, or else the rest of the time.
part of eating

spec fn remaining_count(left: [Nat]) -> Int { left.count(amount => amount.value() > 0) }

spec fn Meal.run_outs_to_come(self) -> Int {
  remaining_count(@left) + if @now.value() < @ticks.value() { 1 } else { 0 }
}

// The meal, or a project that's being eaten, ends in exactly `amount / speed` ticks.
spec fn Meal.runs_out_after(self, amount: Int, speed: Int, eaters: [u64]) -> Bool {
  amount == (@ticks.value() - @now.value()) * speed or any project, crowd in eaters {
    crowd > 0 and project < @left.size and amount * crowd == @left[project].value() * speed
  }
}

proof fn runs_out_after_equal_time(
  meal: Meal,
  eaters: [u64],
  wait: Fraction,
  amount: Int,
  speed: Int,
) {
  require speed > 0, wait.equals(amount, speed), meal.runs_out_after(amount, speed, eaters)
  claim meal.runs_out_after(wait.numerator.value(), wait.denominator.value(), eaters)

  top = wait.numerator.value()
  bottom = wait.denominator.value()
  ratios_are_equal(top, bottom, amount, speed, meal.ticks.value() - meal.now.value(), 1)
}

// If a/b == c/d and c/d == e/f, then a/b == e/f.
proof fn ratios_are_equal(a: Int, b: Int, c: Int, d: Int, e: Int, f: Int) {
  require d > 0, a * d == c * b
  claim if c * f == e * d { a * f == e * b }
}

proof fn something_runs_out(
  students: [Student],
  before: Meal,
  subdivided: Meal,
  after: Meal,
  wait: Fraction,
  eaters: [u64],
) {
  require before.now.value() < before.ticks.value()
  require counts_eaters(eaters, students, before.left)
  require before.runs_out_after(wait.numerator.value(), wait.denominator.value(), eaters)
  require is_subdivided(before, subdivided, wait.denominator.value())
  require is_advanced(subdivided, after, wait.numerator.value(), eaters)
  claim after.run_outs_to_come() < before.run_outs_to_come()

  prove every project, crowd in eaters { crowd == 0 or before.left[project].value() > 0 }

  nothing_is_refilled(before.left, after.left)
}

proof fn nothing_is_refilled(before: [Nat], after: [Nat]) {
  require before.size == after.size
  require every at, amount in before { amount.value() > 0 or after[at].value() == 0 }
  claim remaining_count(after) <= remaining_count(before)
  claim every at, amount in before {
    if amount.value() > 0 and after[at].value() == 0 {
      remaining_count(after) < remaining_count(before)
    }
  }

  if before.size > 0 {
    nothing_is_refilled(before[..before.size - 1], after[..after.size - 1])
  }
}
