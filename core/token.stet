// How tokens are written as words. They're far from any address or small number, so that ordinary
// data is seldom mistaken for one.

import ./code { Word }

// Every token is a multiple of this, so one that's slightly off is never another token.
pub const spacing = 256

// A mark's token is this plus `spacing` for each mark that the machine made before it. There's room
// for 2^53 of them below first_resume.
pub const first_mark: Word = 0x2000_0000_0000_0000

// A suspended stack's token is this, plus its slot in the next 30 bits, plus the slot's generation
// in the 24 after those. The low 8 bits are 0.
pub const first_resume: Word = 0x4000_0000_0000_0000

pub const max_slots = 1 << 30
pub const generations = 1 << 24

pub type SlotIndex = Int where 0 <= it < max_slots
pub type Generation = Int where 0 <= it < generations

pub inline fn for_resuming(slot: SlotIndex, generation: Generation) -> Word {
  claim slot_and_generation(result) == (slot, generation)

  first_resume + (slot * generations + generation) * spacing
}

// Returns none if the word isn't written as a suspended stack's token.
pub inline fn slot_and_generation(token: Word) -> (SlotIndex, Generation)? {
  // Only one word names each slot and generation, so a token has no second spelling.
  claim match result {
    some((slot, generation)) => token == first_resume + (slot * generations + generation) * spacing
    none => token < first_resume or token % spacing != 0
  }

  if token < first_resume or token % spacing != 0 { return none }
  number = (token - first_resume) / spacing
  (number / generations, number % generations)
}
