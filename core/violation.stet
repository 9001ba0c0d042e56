// What the core reports when it refuses an instruction.

import ./code { Site, Word }
import ./history { Action }

pub type Kind =
  | return_mismatch      // The two copies of a return address aren't equal.
  | return_without_call  // The protected stack is empty.
  | bad_landing          // A computed target isn't a landing with the right label.
  | expired_mark         // The mark was used or dropped, or its frame has ended.
  | foreign_mark         // The mark is on a stack that's suspended.
  | spent_token          // The token has already resumed or discarded its stack.
  | not_a_token          // The word was never given out as a token for this instruction.
  | bad_address          // A load, a store, a push, a pop or a call reached outside memory.
  | end_of_code          // The program ran past its last instruction.

// What the core would have accepted.
pub type Expected =
  | code(Site)
  | no_return
  | landing(Text)         // Any landing with this label.
  | marks(List<Waiting>)  // One of the running stack's marks. The newest is first.
  | suspended_stacks(List<Waiting>)
  | memory(Size)  // An address in a memory of this many words.
  | instruction

// What the instruction asked for.
pub type Actual =
  | code(Site)
  | landing(Site, Text)  // A landing with some other label.
  | token(Word, Site?)   // With where it led, unless that's no longer known.
  | outside_memory(Word)

// A call that hasn't ended yet.
pub data Call { from: Site, to: Site }

// A token that can still be used, and where it leads.
pub data Waiting { token: Word, target: Site }

// An instruction that ran. If it made or used a token, `to` is where that token leads. A swap's
// token is the one that it spent.
pub data Event { step: Int, stack: Int, action: Action, from: Site, to: Site, token: Word? }

pub data Violation {
  kind: Kind,
  at: Site,    // The instruction that was refused.
  step: Int,   // How many instructions had run before it.
  stack: Int,  // The first stack is 0, and the rest are numbered as they're made.
  expected: Expected,
  actual: Actual,
  calls: List<Call>,     // The innermost is first.
  history: List<Event>,  // The oldest is first.
}
