// Orders of a user's own, which several tests share.

import cutrange { Order }

pub type Descending {}

pub Descending is Order<Int> {
  fn is_before(a: Int, b: Int) -> Bool { a > b }
}

pub type IgnoringCase {}

pub IgnoringCase is Order<Text> {
  fn is_before(a: Text, b: Text) -> Bool { a.lower_ascii() < b.lower_ascii() }
}
