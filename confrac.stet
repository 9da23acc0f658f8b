// Exact arithmetic on continued fractions, by Gosper's method.

pub module

import ./ratio

pub type Ratio = ratio.Ratio
pub type DivisionByZero = ratio.DivisionByZero
