// Exact arithmetic for models, since a float can't tell cents apart on the largest bills.
import big { Nat }

// It's never negative.
pub type Fraction { top: Nat, bottom: Nat }

pub fn Fraction.new(top: Int, bottom: Int = 1) -> Fraction {
  reduced(Nat.from_u64(u64(top)), Nat.from_u64(u64(bottom)))
}

fn reduced(top: Nat, bottom: Nat) -> Fraction {
  require not bottom.is_zero()

  common = top.gcd(bottom)
  Fraction { top: quotient(top, common), bottom: quotient(bottom, common) }
}

fn quotient(number: Nat, divisor: Nat) -> Nat {
  (number.div_rem(divisor) else panic("the divisor isn't 0")).quotient
}

pub fn Fraction.plus(self, other: Fraction) -> Fraction {
  reduced(@top.mul(other.bottom).add(other.top.mul(@bottom)), @bottom.mul(other.bottom))
}

pub fn Fraction.minus(self, other: Fraction) -> Fraction {
  top = @top.mul(other.bottom).checked_sub(other.top.mul(@bottom)) else panic("it's negative")
  reduced(top, @bottom.mul(other.bottom))
}

pub fn Fraction.times(self, other: Fraction) -> Fraction {
  reduced(@top.mul(other.top), @bottom.mul(other.bottom))
}

pub fn Fraction.over(self, other: Fraction) -> Fraction {
  reduced(@top.mul(other.bottom), @bottom.mul(other.top))
}

pub fn Fraction.floor(self) -> Int {
  Int(quotient(@top, @bottom).to_u64() else panic("it's too large"))
}

pub fn Fraction.is_zero(self) -> Bool { @top.is_zero() }

pub fn Fraction.is_below(self, other: Fraction) -> Bool {
  @top.mul(other.bottom).compare(other.top.mul(@bottom)) < 0
}

pub fn sum_of<T>(items: [T], term: fn(T) -> Fraction) -> Fraction {
  var sum = Fraction(0)
  for item in items { sum = sum.plus(term(item)) }
  sum
}
