// Ranges with open, closed or unbounded ends, over any type that you can totally order.

pub module

import ./order

pub trait Order<T> = order.Order<T>
pub type Natural = order.Natural
