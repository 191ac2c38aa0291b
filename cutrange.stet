// Ranges with open, closed or unbounded ends, over any type that you can totally order.

pub module
