const nan = 0.0 / 0.0

fn is_before<T: Ordered, O: Order<T>>(a: T, b: T) -> Bool { O.is_before(a, b) }

fn is_naturally_before<T: Ordered>(a: T, b: T) -> Bool { is_before<T, Natural>(a, b) }

fn is_total_on<T: Ordered>(a: T, b: T, c: T) -> Bool {
  if is_naturally_before(a, b) and is_naturally_before(b, a) { return false }
  not is_naturally_before(a, c) or is_naturally_before(a, b) or is_naturally_before(b, c)
}

test "the natural order of integers and texts is that of <" (a: Int, b: Int, s: Text, t: Text) {
  expect is_naturally_before(a, b) == (a < b)
  expect is_naturally_before(s, t) == (s < t)
}

test "a NaN comes after every other float" {
  number = each(-F64.infinity(), 0.0, F64.infinity())
  expect is_naturally_before(number, nan) and not is_naturally_before(nan, number)
  expect not is_naturally_before(nan, nan)
}

test "the two zeros are tied" {
  expect not is_naturally_before(-0.0, 0.0) and not is_naturally_before(0.0, -0.0)
}

test "the natural order is total on tuples that hold a NaN" {
  floats = [0.0, 1.0, nan]
  pairs = floats.flat_map(x => floats.map(y => (x, y)))
  for a in pairs {
    for b in pairs {
      for c in pairs { expect is_total_on(a, b, c) }
    }
  }
}
