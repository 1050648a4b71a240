// Packs short text into the fewest bits, by switching among character modes that you define.

pub module

import ./core/modes
import ./core/tables { Table }

pub type Mode = modes.Mode
pub type Switch = modes.Switch
pub type SwitchKind = modes.SwitchKind
pub type Code = modes.Code
pub type FieldWidth = modes.FieldWidth
pub type GroupSize = modes.GroupSize
pub type SchemeError = modes.SchemeError
pub type ModeProblem = modes.ModeProblem

// A lasting switch: the words that follow belong to the mode `to`.
pub fn latch(code: Code, to: Str) -> Switch { Switch { code, kind: :latch, to } }

// A switch for one character of the mode `to`, after which the mode that it left carries on.
pub fn shift(code: Code, to: Str) -> Switch { Switch { code, kind: :shift, to } }

// A switch that's followed by a count of `count_width` bits, and then by that many characters of
// the mode `to`. The mode that it left then carries on.
pub fn counted(code: Code, to: Str, count_width: FieldWidth) -> Switch {
  Switch { code, kind: :counted(count_width), to }
}

// A set of modes that has been checked. Make it once, and use it for any number of texts.
pub type Scheme { tables: List<Table> }

// A message starts in the first of the modes. This fails if they could be read in two ways, or
// leave no way to pad a message.
pub fn Scheme.new(declared: [Mode]) -> Scheme fails SchemeError {
  Scheme { tables: tables.compile(declared) }
}
