// Linear networks of conductances and sources, reduced to how they behave at their named terminals.

pub module

import ./src/fraction

pub type Fraction = fraction.Fraction
