// Exact fractions of any size. Each slanted edge brings its own denominator to a gap's area, so no
// fixed width would hold the sum.
import big { Integer }
import decimal

// A fraction is kept in lowest terms, so `==` compares values.
pub type Fraction { numerator: Integer, denominator: Integer }
  claim @denominator.value() > 0

Fraction is Equal

pub Fraction is Shown {
  fn text(self) -> Text {
    if @denominator == Integer.from_int(1) { "{@numerator}" } else { "{@numerator}/{@denominator}" }
  }
}

pub spec fn Fraction.over(self) -> Int { @numerator.value() }
pub spec fn Fraction.under(self) -> Int { @denominator.value() }

// Says that the fraction's value is over / under.
pub spec fn Fraction.is_ratio(self, over: Int, under: Int) -> Bool {
  @over() * under == over * @under()
}

pub spec fn Fraction.is_sum(self, base: Fraction, extra: Int) -> Bool {
  opaque
  @is_ratio(base.over() + extra * base.under(), base.under())
}

pub spec fn is_less(a: Fraction, b: Fraction) -> Bool {
  opaque
  a.over() * b.under() < b.over() * a.under()
}

// Says that a + a_extra <= b + b_extra.
pub spec fn is_at_most(a: Fraction, a_extra: Int, b: Fraction, b_extra: Int) -> Bool {
  opaque
  (a.over() + a_extra * a.under()) * b.under() <= (b.over() + b_extra * b.under()) * a.under()
}

pub spec fn floor_of(value: Fraction) -> Int { value.over().floor_div(value.under()) }

pub fn whole(n: Int) -> Fraction {
  claim result.over() == n and result.under() == 1

  Fraction { numerator: Integer.from_int(n), denominator: Integer.from_int(1) }
}

pub fn ratio(over: Int, under: Int) -> Fraction {
  claim result.is_ratio(over, under)

  reduced(Integer.from_int(over), Integer.from_int(under))
}

fn reduced(over: Integer, under: Integer) -> Fraction {
  claim result.is_ratio(over.value(), under.value())

  if under.is_zero() { panic("division by zero") }
  factor = Integer.from_sign_and_magnitude(under.negative, over.magnitude.gcd(under.magnitude))
  Fraction { numerator: divide_exactly(over, factor), denominator: divide_exactly(under, factor) }
}

fn divide_exactly(n: Integer, factor: Integer) -> Integer {
  claim result.value() * factor.value() == n.value()

  division = n.div_rem_floor(factor) else panic("a common factor isn't zero")
  if not division.remainder.is_zero() { panic("a common factor leaves no remainder") }
  division.quotient
}

pub fn Fraction.add(self, other: Fraction) -> Fraction {
  claim result.is_ratio(@over() * other.under() + other.over() * @under(), @under() * other.under())

  over = @numerator.mul(other.denominator).add(other.numerator.mul(@denominator))
  reduced(over, @denominator.mul(other.denominator))
}

pub fn Fraction.sub(self, other: Fraction) -> Fraction {
  claim result.is_ratio(@over() * other.under() - other.over() * @under(), @under() * other.under())

  @add(Fraction { ..other, numerator: other.numerator.neg() })
}

pub fn Fraction.mul(self, other: Fraction) -> Fraction {
  claim result.is_ratio(@over() * other.over(), @under() * other.under())

  reduced(@numerator.mul(other.numerator), @denominator.mul(other.denominator))
}

pub fn Fraction.div(self, other: Fraction) -> Fraction {
  claim result.is_ratio(@over() * other.under(), @under() * other.over())

  reduced(@numerator.mul(other.denominator), @denominator.mul(other.numerator))
}

pub fn Fraction.is_below(self, other: Fraction) -> Bool {
  claim result == is_less(self, other)

  @numerator.mul(other.denominator).compare(other.numerator.mul(@denominator)) < 0
}

pub fn Fraction.min(self, other: Fraction) -> Fraction {
  claim identical(result, self) or identical(result, other)
  claim not is_less(self, result) and not is_less(other, result)

  if @is_below(other) { self } else { other }
}

pub fn Fraction.max(self, other: Fraction) -> Fraction {
  claim identical(result, self) or identical(result, other)
  claim not is_less(result, self) and not is_less(result, other)

  if @is_below(other) { other } else { self }
}

// Rounds down. This is for lengths, which fit in an Int.
pub fn Fraction.floor(self) -> Int {
  claim result * @under() <= @over() < (result + 1) * @under()
  claim result == @over().floor_div(@under())

  division = @numerator.div_rem_floor(@denominator) else panic("a denominator isn't zero")
  division.quotient.to_int() else panic("a length fits in an Int")
}

// Rounds to two decimal places, for people to read.
pub fn Fraction.to_hundredths(self) -> Text {
  rounded = @numerator.mul_int(100).div_rounded(@denominator, :half_up)
    else panic("a denominator isn't zero")
  decimal.text(rounded.to_i128() else panic("an area fits in an i128"), 2)
}
