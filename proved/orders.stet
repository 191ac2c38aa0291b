// Facts about particular orders, mostly the default one. They're proved one type at a time.

part of proved

// Most claims are only about total orders. These show that the usual orders are among them.
pub proof fn natural_orders_are_total() {
  claim is_total<Int, Natural>()
  claim is_total<Text, Natural>()
  claim is_total<List<u8>, Natural>()
  claim is_total<Moment, Natural>()
  claim is_total<Date, Natural>()
  claim is_total<u64, Natural>()
  claim is_total<i128, Natural>()
  claim is_total<Money, Natural>()
  claim is_total<Duration, Natural>()
  claim is_total<Char, Natural>()
  claim is_total<Str, Natural>()
  claim is_total<[u8; 16], Natural>()
  claim is_total<Version, Natural>()
  claim is_total<(Int, Int), Natural>()
  claim is_total<Slot, Natural>()
  claim is_total<RowKey, Natural>()
  claim is_total<VersionedKey, Natural>()
  claim is_total<F64, Natural>()
  claim is_total<(F64, F64), Natural>()
}

type Money = Decimal(2)
data Version { major: Int, minor: Int }

Version is Ordered

// Tuples that a calendar or a storage engine would use.
type Slot = (Date, Int)
type RowKey = (Text, Int)
type VersionedKey = (List<u8>, u64)

// A reversed order is total too, and so is one that ties everything. These say which order it is.
pub proof fn natural_orders_agree_with_less_than() {
  claim agrees_with_less_than<Int>()
  claim agrees_with_less_than<Text>()
  claim agrees_with_less_than<List<u8>>()
  claim agrees_with_less_than<Moment>()
  claim agrees_with_less_than<Date>()
  claim agrees_with_less_than<u64>()
  claim agrees_with_less_than<i128>()
  claim agrees_with_less_than<Money>()
  claim agrees_with_less_than<Duration>()
  claim agrees_with_less_than<Char>()
  claim agrees_with_less_than<Str>()
  claim agrees_with_less_than<[u8; 16]>()
  claim agrees_with_less_than<Version>()
  claim agrees_with_less_than<(Int, Int)>()
  claim agrees_with_less_than<Slot>()
  claim agrees_with_less_than<RowKey>()
  claim agrees_with_less_than<VersionedKey>()
}

pub proof fn dates_come_in_calendar_order(a: Date, b: Date) {
  claim is_before<Date, Natural>(a, b) == (a.day_number() < b.day_number())
}

pub proof fn a_nan_comes_last(a: F64, b: F64) {
  claim is_before<F64, Natural>(a, b) == with_nan_last(a.is_nan(), b.is_nan(), a < b)
}

pub proof fn a_pair_that_holds_a_nan_comes_last(a: (F64, F64), b: (F64, F64)) {
  claim is_before<(F64, F64), Natural>(a, b)
    == with_nan_last(a.0.is_nan() or a.1.is_nan(), b.0.is_nan() or b.1.is_nan(), a < b)
}

spec fn is_before<T, O: Order<T>>(a: T, b: T) -> Bool { O.is_before(a, b) }

spec fn agrees_with_less_than<T: Ordered>() -> Bool {
  every a: T {
    every b: T { is_before<T, Natural>(a, b) == (a < b) }
  }
}

// Whether a should be before b, given which of them hold a NaN and what `<` says.
spec fn with_nan_last(a_has_nan: Bool, b_has_nan: Bool, is_less: Bool) -> Bool {
  match (a_has_nan, b_has_nan) {
    (false, false) => is_less
    (false, true) => true
    (true, _) => false
  }
}

// `==` goes by a range's fields, so a second way to store the same range would break it.
pub proof fn ranges_are_equal_just_when_each_encloses_the_other() {
  claim equality_agrees_with_enclosing<Int>()
  claim equality_agrees_with_enclosing<Text>()
  claim equality_agrees_with_enclosing<List<u8>>()
  claim equality_agrees_with_enclosing<Date>()
}

spec fn equality_agrees_with_enclosing<T: Ordered + Copy>() -> Bool {
  every a: Range<T> {
    every b: Range<T> { (a == b) == (a.encloses(b) and b.encloses(a)) }
  }
}

data Player { name: Text, score: Int }
type BestFirst {}

BestFirst is Order<Player> {
  fn is_before(a: Player, b: Player) -> Bool { a.score > b.score }
}

pub proof fn a_total_order_may_have_ties() { claim is_total<Player, BestFirst>() }
