// Subtraction of big natural numbers, for callers that prove that they take no more than there is.
import big { Nat }

pub fn minus(number: Nat, amount: Nat) -> Nat {
  proved require amount.value() <= number.value()
  claim result.value() == number.value() - amount.value()

  number.checked_sub(amount) else panic("no more is taken than there is")
}
