// What an expression's steps do over all the combinations of its inputs.
part combinations

import big { Integer }
import ./operators { Undefined }
import ./program { Instruction, Operand }
import ./range { Extent, Range }
import ./trace { Step }

// Why a walk through the steps ended. A step that loses information has its result listed as the
// last, and one that has no value comes just after the last.
pub type Ending = intact | loss | no_value(Undefined)

// Having no value is one kind of trouble, whatever its cause.
pub fn Ending.is_like(self, other: Ending) -> Bool {
  self == other or (self is :no_value(_) and other is :no_value(_))
}

// An extent for each step, as far as the earliest that any combination has trouble at.
pub data Survey { extents: List<Extent>, ending: Ending }

// The steps that are reported, the last of which is the one in trouble.
pub fn Survey.step_count(self) -> Size { @extents.size + Int(@ending is :no_value(_)) }

// `first_at` is the first combination with the survey's trouble, or the lowest if there's none.
pub data Finding { survey: Survey, first_at: List<Integer> }
