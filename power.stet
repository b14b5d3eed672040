// A running total of watts. It's exact, so that a huge burst leaves nothing behind when it's
// subtracted again.

import math

pub type Power { sum: math.ExactSum, terms: ProofOnly<Terms> }
  claim identical(sum_of(@terms.all), some(@sum))

pub fn Power.new() -> Power {
  claim result.total() == 0

  Power { sum: empty_sum(), terms: proof_only(Terms { all: [] }) }
}

pub fn Power.add(edit self, watts: F64) {
  claim @total() == (old self).total() + exact(watts)

  @sum.add(watts)
  @terms = proof_only(Terms { all: @terms.all + [watts] })
}

pub fn Power.watts(self) -> F64 {
  claim is_rounded(result, @total())

  @sum.value()
}

pub spec fn Power.total(self) -> Int { @terms.total() }

// A float's value as a whole number of the smallest float, so that claims can add with no rounding.
pub spec fn exact(number: F64) -> Int {
  opaque
  bits = Int(number.bits())
  exponent = bits / (1 << 52) % 2048
  fraction = bits % (1 << 52)
  size = if exponent == 0 { fraction } else { (fraction + (1 << 52)) << (exponent - 1) }
  if bits >= 1 << 63 { -size } else { size }
}

pub proof fn exact_negates(number: F64) {
  require not number.is_nan()

  claim exact(-number) == -exact(number)
}

// Whether `watts` is what math.ExactSum gives for some floats that add up to exactly `total`.
pub spec fn is_rounded(watts: F64, total: Int) -> Bool {
  opaque
  any terms: Terms {
    terms.total() == total and identical(value_of(sum_of(terms.all)), some(watts))
  }
}

spec data Terms { all: List<F64> }

spec fn Terms.total(self) -> Int { @all.sum(term => exact(term)) }

spec fn sum_of(terms: [F64]) -> math.ExactSum? {
  last = terms.last() else return empty_sum()
  plus(sum_of(terms[..terms.size - 1]), last)
}

fn empty_sum() -> math.ExactSum { math.ExactSum.new() }

fn plus(sum: math.ExactSum?, term: F64) -> math.ExactSum? {
  var next = try sum
  next.add(term)
  next
}

fn value_of(sum: math.ExactSum?) -> F64? { (try sum).value() }
