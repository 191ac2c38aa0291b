// Says how the values in a range are ordered.

// A total order on the values of T. To supply one, declare an empty type and give it this line.
//
// No value may be before itself, and if a is before c, then any b has to be after a or before c.
// Two values that aren't before each other are tied, and a range treats them as the same value.
pub trait Order<T> { is_before(a: T, b: T) -> Bool uses nothing }

// The order of `<`, for any type that has it.
//
// `<` isn't total on floats, since every comparison with a NaN is false. So here a value that is or
// holds a NaN comes after all the values that don't, and is tied with all the others that do.
pub type Natural {}

pub Natural is Order<any Ordered> {
  fn is_before(a: T, b: T) -> Bool { not has_nan(a) and (a < b or has_nan(b)) }
}

// Only a NaN keeps a value from being equal to itself.
fn has_nan<T: Ordered>(value: T) -> Bool { value != value }
