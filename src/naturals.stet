// Subtraction of big natural numbers, for callers that never take more than there is.
import big { Nat }

pub fn minus(number: Nat, amount: Nat) -> Nat {
  claim result.value() == number.value() - amount.value()

  number.checked_sub(amount) else panic("no more is taken than there is")
}
