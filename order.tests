const nan = 0.0 / 0.0

fn is_before<T: Ordered, O: Order<T>>(a: T, b: T) -> Bool { O.is_before(a, b) }

fn is_naturally_before<T: Ordered>(a: T, b: T) -> Bool { is_before<T, Natural>(a, b) }

fn is_total_on<T: Ordered>(a: T, b: T, c: T) -> Bool {
  if is_naturally_before(a, b) and is_naturally_before(b, a) { return false }
  not is_naturally_before(a, c) or is_naturally_before(a, b) or is_naturally_before(b, c)
}

test "the natural order of integers and texts is that of <" (a: Int, b: Int, s: Text, t: Text) {
  expect is_naturally_before(a, b) == (a < b)
  expect is_naturally_before(s, t) == (s < t)
}

test "a NaN comes after every other float" {
  number = each(-F64.infinity(), 0.0, F64.infinity())
  expect is_naturally_before(number, nan) and not is_naturally_before(nan, number)
  expect not is_naturally_before(nan, nan)
}

test "the two zeros are tied" {
  expect not is_naturally_before(-0.0, 0.0) and not is_naturally_before(0.0, -0.0)
}

test "the natural order is total on tuples that hold a NaN" {
  floats = [0.0, 1.0, nan]
  pairs = floats.flat_map(x => floats.map(y => (x, y)))
  for a in pairs {
    for b in pairs {
      for c in pairs { expect is_total_on(a, b, c) }
    }
  }
}

// Each group's values have to be tied with each other, and before those of every later group.
fn expect_ranking<T: Ordered>(groups: List<List<T>>) {
  for a_rank, a_group in groups {
    for b_rank, b_group in groups {
      for a in a_group {
        for b in b_group { expect is_naturally_before(a, b) == (a_rank < b_rank) }
      }
    }
  }
}

test "tuples that hold a NaN come last and are tied, wherever the NaN is" {
  infinity = F64.infinity()
  expect_ranking<(F64, F64)>([
    [(-infinity, 1.0)],
    [(0.0, 0.0), (-0.0, 0.0), (0.0, -0.0)],
    [(0.0, infinity)],
    [(1.0, -infinity)],
    [(infinity, infinity)],
    [(-infinity, nan), (0.0, nan), (1.0, nan), (nan, 0.0), (nan, 1.0), (nan, nan)],
  ])

  expect_ranking<(Text, (F64, Int))>([
    [("ann", (0.0, 2))],
    [("bob", (0.0, 1))],
    [("ann", (nan, 1)), ("bob", (nan, 2))],
  ])
}

data Reading { sensor: Int, level: F64 }

Reading is Ordered

test "so do lists and records that hold a NaN" {
  expect_ranking<List<F64>>([[[]], [[0.0]], [[0.0, 1.0]], [[1.0]], [[nan], [0.0, nan, 1.0]]])
  expect_ranking<Reading>([
    [Reading { sensor: 1, level: 9.0 }],
    [Reading { sensor: 2, level: 0.0 }],
    [Reading { sensor: 1, level: nan }, Reading { sensor: 3, level: nan }],
  ])
}

test "a NaN's sign, payload and width make no difference" {
  nan_bits: List<u64> = [0x7ff8_0000_0000_0000, 0xfff8_0000_0000_0000, 0x7ff0_0000_0000_0001]
  expect_ranking<F64>([[-F64.infinity()], [F64.infinity()], nan_bits.map(F64.from_bits)])
  expect_ranking<F32>([[-1.0], [-0.0, 0.0], [F32.infinity()], [F32(nan)]])
}
