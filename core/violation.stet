// What the core reports when it refuses an instruction.

import ./code { Site, Word }

pub type Kind =
  | return_mismatch      // The two copies of a return address aren't equal.
  | return_without_call  // The protected stack is empty.
  | bad_landing          // A computed target isn't a landing with the right label.
  | bad_address          // A load, a store, a push, a pop or a call reached outside memory.
  | end_of_code          // The program ran past its last instruction.

// What the core would have accepted.
pub type Expected =
  | code(Site)
  | no_return
  | landing(Text)  // Any landing with this label.
  | memory(Size)   // An address in a memory of this many words.
  | instruction

// What the instruction asked for.
pub type Actual = code(Site) | landing(Site, Text) | outside_memory(Word)

// A call that hasn't ended yet.
pub data Call { from: Site, to: Site }

pub data Violation {
  kind: Kind,
  at: Site,   // The instruction that was refused.
  step: Int,  // How many instructions had run before it.
  expected: Expected,
  actual: Actual,
  calls: List<Call>,  // The innermost is first.
}
