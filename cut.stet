// A cut parts all the values of a type into those below it and those above it.
//
// Once each end of a range is a cut, there are no open and closed cases left to tell apart, and
// every operation on ranges is a few comparisons of cuts.

import ./order { Order }

// There's no value at a cut, so the cuts just before and just after a value have it between them.
pub type Cut<T: Copy, O: Order<T>> = below_all | before(T) | after(T) | above_all

pub type Side = below | level | above

// Nothing is known of a value's neighbours, so the cut after 1 is below the cut before 2.
pub fn Cut.is_below(self, other: Cut<T, O>) -> Bool {
  // The claims on ranges are written in terms of this function, so these two say all that it does.
  // Cuts beside values go by those values, and at a tie, by which side of the value they're on.
  claim if self is :before(a) | :after(a) and other is :before(b) | :after(b) {
    match (O.is_before(a, b), O.is_before(b, a)) {
      (true, false) => result
      (false, true) => not result
      (false, false) => result == (self is :before(_) and other is :after(_))
      (true, true) => true  // No total order says this.
    }
  }

  claim if self is :below_all | :above_all or other is :below_all | :above_all {
    result == (self is not :above_all and other is not :below_all)
  }

  match self {
    :below_all => other is not :below_all
    :before(value) => other.is_above_value(value)
    :after(value) => match other {
      :below_all => false
      :before(next) | :after(next) => O.is_before(value, next)
      :above_all => true
    }
    :above_all => false
  }
}

pub fn Cut.is_above_value(self, value: T) -> Bool {
  match self {
    :below_all => false
    :before(limit) => O.is_before(value, limit)
    :after(limit) => not O.is_before(limit, value)
    :above_all => true
  }
}

pub fn Cut.side_of(self, other: Cut<T, O>) -> Side {
  if @is_below(other) { :below } else if other.is_below(self) { :above } else { :level }
}

// Of two cuts at the same place, this and `max` both return the first.
pub fn Cut.min(self, other: Cut<T, O>) -> Cut<T, O> {
  if other.is_below(self) { other } else { self }
}

pub fn Cut.max(self, other: Cut<T, O>) -> Cut<T, O> {
  if @is_below(other) { other } else { self }
}

// The cut on the same side of `f` of its value. A cut that has no value stays as it is.
pub fn Cut.convert<T, O, U: Copy, P: Order<U>, E>(self, f: fn(T) -> U fails E) -> Cut<U, P>
    fails E {
  match self {
    :below_all => :below_all
    :before(value) => :before(f(value))
    :after(value) => :after(f(value))
    :above_all => :above_all
  }
}
