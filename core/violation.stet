// What the core reports when it refuses an instruction.

import ./code { Site, Word }
import ./history { Action }

part cause, wording

// `meaning`, in wording.stet, has a sentence for each.
pub type Kind =
  | return_mismatch
  | return_without_call
  | bad_landing
  | expired_mark
  | foreign_mark
  | spent_token
  | not_a_token
  | bad_address
  | end_of_code
  | protected_full

// What the core would have accepted.
pub type Expected =
  | code(Site)
  | no_return
  | landing(Text)         // Any landing with this label.
  | marks(List<Waiting>)  // One of the running stack's marks. The newest is first.
  | suspended_stacks(List<Waiting>)
  | memory(Size)  // An address in a memory of this many words.
  | instruction
  | at_most(Size)  // The machine's protected_limit.

// What the instruction asked for.
pub type Actual =
  | code(Site)
  | landing(Site, Text)  // A landing with some other label.
  | token(Word, Site?)   // With where it led, unless that's no longer known.
  | never_a_token(Word)  // A word that hasn't been given out as a token of either kind.
  | outside_memory(Word)
  | too_many(Protected)  // One more of these, which are already at the limit.

// What protected_limit bounds. The frames and marks are those of the running stack.
pub type Protected = frames | marks | suspended_stacks

// A call that hasn't ended yet.
pub data Call { from: Site, to: Site }

// A token that can still be used, and where it leads.
pub data Waiting { token: Word, target: Site }

// An instruction that ran. If it made or used a token, `to` is where that token leads. A swap's
// token is the one that it spent.
pub data Event { step: Int, stack: Int, action: Action, from: Site, to: Site, token: Word? }

pub data Violation {
  kind: Kind,
  at: Site,    // The instruction that was refused.
  step: Int,   // How many instructions had run before it.
  stack: Int,  // The first stack is 0, and the rest are numbered as they're made.
  expected: Expected,
  actual: Actual,
  calls: List<Call>,     // The innermost is first.
  history: List<Event>,  // The oldest is first.
  cause: Cause? = none,  // Only with tracing on, for a return_mismatch or a refused token.
}
