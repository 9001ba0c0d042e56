// How tokens are written as words. They're far from any address or small number, so that ordinary
// data is seldom mistaken for one.

import ./code { Word }

// A mark's token is this plus the number of marks that the machine made before it. A machine would
// have to run for decades to use up the 2^61 of them.
pub const first_mark: Word = 0x2000_0000_0000_0000
