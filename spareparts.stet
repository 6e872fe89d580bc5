// Combines a limited stock of values with your operations to land as near a target as possible.

pub module

import ./src/expression as expressions
import ./src/kit as kits

pub type Expression = expressions.Expression
pub type Kit<T: Owned> = kits.Kit<T>
pub type Operation<T: Owned> = kits.Operation<T>
pub type Part<T: Owned> = kits.Part<T>
