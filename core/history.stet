// Remembers the latest calls, returns and uses of tokens, for explaining a violation.

import ./code { Address, Word }
import ./ring { Ring }

// A computed call counts as a `call`. Direct jumps aren't recorded, since a loop would fill the
// history with them.
pub type Action =
  | call
  | ret
  | jump_computed
  | mark
  | drop_mark
  | unwind
  | new_stack
  | swap_stack
  | end_stack
  | discard_stack

// An Event (see violation.stet) as plain numbers. The token is 0 if the action has none.
pub data Entry { step: Int, stack: Int, action: Action, from: Address, to: Address, token: Word }

pub type History = Ring<Entry>
