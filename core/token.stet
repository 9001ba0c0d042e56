// How tokens are written as words. They're far from any address or small number, so that ordinary
// data is seldom mistaken for one.

import ./code { Word }

// A mark's token is this plus the number of marks that the machine made before it. A machine would
// have to run for decades to use up the 2^61 of them.
pub const first_mark: Word = 0x2000_0000_0000_0000

// A suspended stack's token is this, plus its slot in the next 30 bits, plus the slot's generation
// in the low 32.
const first_resume: Word = 0x4000_0000_0000_0000

pub const max_slots = 1 << 30
const generations = 1 << 32

pub type SlotIndex = Int where 0 <= it < max_slots

pub inline fn for_resuming(slot: SlotIndex, generation: u32) -> Word {
  claim slot_and_generation(result) == (slot, generation)

  first_resume + slot * generations + Int(generation)
}

// Returns none if the word isn't written as a suspended stack's token.
pub inline fn slot_and_generation(token: Word) -> (SlotIndex, u32)? {
  // Only one word names each slot and generation, so a token has no second spelling.
  claim match result {
    some((slot, generation)) => token == first_resume + slot * generations + generation
    none => token < first_resume
  }

  if token < first_resume { return none }
  ((token - first_resume) / generations, u32(token % generations))
}
