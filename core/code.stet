// The instruction set, and a finished program. Builder's methods say what each instruction does.

// What a register or a cell of memory holds. Arithmetic on words wraps at 64 bits.
pub type Word = Int

// The position of an instruction. Code is kept apart from memory, so no store can reach it.
pub type Address = Size

// The position of a landing label's name in a program's list of them.
pub type Label = Size

// sp points to the last word that was pushed on the ordinary stack, which grows downward.
pub type Register =
  | r0
  | r1
  | r2
  | r3
  | r4
  | r5
  | r6
  | r7
  | r8
  | r9
  | r10
  | r11
  | r12
  | r13
  | r14
  | sp

// Each operation has a case of its own, so that running one takes a single dispatch.
pub type Instruction =
  | halt
  | set(Register, Word)
  | add_constant(Register, Register, Word)
  | add(Register, Register, Register)
  | subtract(Register, Register, Register)
  | multiply(Register, Register, Register)
  | bit_and(Register, Register, Register)
  | bit_or(Register, Register, Register)
  | bit_xor(Register, Register, Register)
  | load(Register, Register, Word)
  | store(Register, Register, Word)
  | push(Register)
  | pop(Register)
  | output(Register)
  | jump(Address)
  | jump_if_equal(Register, Register, Address)
  | jump_if_different(Register, Register, Address)
  | jump_if_less(Register, Register, Address)
  | call(Address)
  | ret
  | landing(Label)
  | call_computed(Register, Label)
  | jump_computed(Register, Label)
  | mark(Register, Address)
  | drop_mark(Register)
  | unwind(Register)
  | new_stack(Register, Register, Register, Label)
  | swap_stack(Register)
  | end_stack(Register)
  | discard_stack(Register)

pub data Place { name: Text, address: Address }

// The places are in order of address, and `addresses` has the same ones by name.
pub type Program {
  internal instructions: List<Instruction>,
  internal places: List<Place>,
  internal addresses: Map<Text, Address>,
  internal labels: List<Text>,
}

// A code address, with a name such as "parse+3". It needn't be inside the program.
pub data Site { address: Word, name: Text }

// Returns the address of a named place.
pub fn Program.address_of(self, name: Str) -> Address? { @addresses.get(name) }

// Names an address by the nearest place at or before it. If there's none, it's named by its number,
// since an offset from a made-up word would be misread in a program with a place of that name.
pub fn Program.site(self, address: Word) -> Site {
  claim result.address == address

  if not 0 <= address < @instructions.size { return Site { address, name: "outside the program" } }
  places_before = @places.partition_point(place => place.address <= address)
  place = @places.get(places_before - 1) else return Site { address, name: "address {address}" }
  offset = address - place.address
  Site { address, name: if offset == 0 { place.name } else { "{place.name}+{offset}" } }
}

internal fn Program.label_name(self, label: Label) -> Str {
  @labels.get(label) else panic("the builder names every label")
}
