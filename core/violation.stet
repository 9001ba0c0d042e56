// What the core reports when it refuses an instruction.

import ./code { Site, Word }

pub type Kind = bad_address | end_of_code

// What the core would have accepted.
pub type Expected =
  | memory(Size)  // An address in a memory of this many words.
  | instruction

// What the instruction asked for.
pub type Actual = code(Site) | outside_memory(Word)

pub data Violation {
  kind: Kind,
  at: Site,   // The instruction that was refused.
  step: Int,  // How many instructions had run before it.
  expected: Expected,
  actual: Actual,
}
