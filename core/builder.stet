// Builds a program, with one call for each instruction.

import ./code { Address, Instruction, Label, Place, Program, Register, Word }

pub type BuildError = undefined_place(Text) | duplicate_place(Text)

BuildError is Shown {
  fn text(self) -> Text {
    match self {
      :undefined_place(name) => "the place {name} is used, but never defined"
      :duplicate_place(name) => "the place {name} is defined twice"
    }
  }
}

// An instruction that names a place, whose address isn't known until the program is finished.
type Reference { at: Address, place: Text }

pub type Builder {
  instructions: List<Instruction> = [],
  places: List<Place> = [],
  references: List<Reference> = [],
  labels: Map<Text, Label> = Map(),
}
  claim every reference in @references { reference.at < @instructions.size }
  claim every j in 0..@references.size {
    every i in 0..j { @references[i].at < @references[j].at }
  }
  // A label's number is its position, so two names never share one.
  claim every i, entry in @labels.entry_list() { entry.value == i }
  // Each call adds one instruction, and leaves what was built before as it was.
  claim every pub method except [place] {
    @instructions.size == old @instructions.size + 1
      and (old @instructions).is_prefix_of(@instructions)
      and (old @references).is_prefix_of(@references)
      and @references[old @references.size..].all(each => each.at == old @instructions.size)
      and (old @labels).keys().is_prefix_of(@labels.keys())
      and @places == old @places
  }

pub fn Builder.new() -> Builder {
  claim result.instructions.is_empty() and result.places.is_empty()

  Builder {}
}

// Names the next instruction. A name may be used before it's defined.
pub fn Builder.place(edit self, name: Str) {
  claim identical(self, Builder { ..old self, places: @places })
  claim @places == old @places + [Place { name, address: @instructions.size }]

  @places.push(Place { name, address: @instructions.size })
}

// Returns the program, which starts at its first instruction.
pub fn Builder.finish(self) -> Program fails BuildError {
  claim succeeds == (@defines_places_once() and @references.all(each => @defines(each.place)))
  claim if succeeds { result.labels == @labels.keys() and result.places == @places }
  claim if succeeds { @is_linked_as(result.instructions, @references.size) }
  claim if succeeds {
    @places.all(place => result.address_of(place.name) == place.address)
  }

  claim if succeeds {
    every name: Text { @defines(name) or result.address_of(name) is none }
  }

  var addresses = Map<Text, Address>()
  for i, place in @places {
    invariant every j in 0..i { addresses.get(@places[j].name) == @places[j].address }
    invariant every name, _ in addresses {
      any j in 0..i { @places[j].name == name }
    }

    if addresses.has(place.name) { fail :duplicate_place(place.name) }
    addresses[place.name] = place.address
  }

  var instructions = copy @instructions
  for i, reference in @references {
    invariant @is_linked_as(instructions, i)

    address = addresses.get(reference.place) else fail :undefined_place(reference.place)
    instructions[reference.at] = with_address(instructions[reference.at], address)
  }

  Program { instructions, places: @places, addresses, labels: @labels.keys() }
}

// Adds an instruction whose address `finish` will fill in.
fn Builder.add_referring(edit self, place: Str, instruction: Instruction) {
  claim @references == old @references + [Reference { at: old @instructions.size, place }]

  @instructions.push(instruction)
  @references.push(Reference { at: @instructions.size - 1, place })
}

// Numbers the labels in the order that they're first used.
fn Builder.label(edit self, name: Str) -> Label {
  unused = @labels.size
  @labels.get_or_insert(name, unused)
}

fn with_address(instruction: Instruction, address: Address) -> Instruction {
  match instruction {
    :set(into, _) => :set(into, address)
    :jump(_) => :jump(address)
    :jump_if_equal(a, b, _) => :jump_if_equal(a, b, address)
    :jump_if_different(a, b, _) => :jump_if_different(a, b, address)
    :jump_if_less(a, b, _) => :jump_if_less(a, b, address)
    :call(_) => :call(address)
    :mark(into, _) => :mark(into, address)
    else => panic("only an instruction with an address refers to a place")
  }
}

// Stops the machine, which then stays at this instruction.
pub fn Builder.halt(edit self) {
  claim @adds(old self, :halt)

  @instructions.push(:halt)
}

pub fn Builder.set(edit self, into: Register, value: Word) {
  claim @adds(old self, :set(into, value))

  @instructions.push(:set(into, value))
}

// Puts a place's address in a register.
pub fn Builder.set_address(edit self, into: Register, place: Str) {
  claim @adds_referring(old self, :set(into, 0), place)

  @add_referring(place, :set(into, 0))
}

pub fn Builder.move(edit self, into: Register, from: Register) {
  claim @adds(old self, :add_constant(into, from, 0))

  @add_constant(into, from, 0)
}

pub fn Builder.add_constant(edit self, into: Register, a: Register, constant: Word) {
  claim @adds(old self, :add_constant(into, a, constant))

  @instructions.push(:add_constant(into, a, constant))
}

pub fn Builder.add(edit self, into: Register, a: Register, b: Register) {
  claim @adds(old self, :add(into, a, b))

  @instructions.push(:add(into, a, b))
}

pub fn Builder.subtract(edit self, into: Register, a: Register, b: Register) {
  claim @adds(old self, :subtract(into, a, b))

  @instructions.push(:subtract(into, a, b))
}

pub fn Builder.multiply(edit self, into: Register, a: Register, b: Register) {
  claim @adds(old self, :multiply(into, a, b))

  @instructions.push(:multiply(into, a, b))
}

pub fn Builder.bit_and(edit self, into: Register, a: Register, b: Register) {
  claim @adds(old self, :bit_and(into, a, b))

  @instructions.push(:bit_and(into, a, b))
}

pub fn Builder.bit_or(edit self, into: Register, a: Register, b: Register) {
  claim @adds(old self, :bit_or(into, a, b))

  @instructions.push(:bit_or(into, a, b))
}

pub fn Builder.bit_xor(edit self, into: Register, a: Register, b: Register) {
  claim @adds(old self, :bit_xor(into, a, b))

  @instructions.push(:bit_xor(into, a, b))
}

// Reads the word at base + offset. Memory is addressed in words.
pub fn Builder.load(edit self, into: Register, base: Register, offset: Word = 0) {
  claim @adds(old self, :load(into, base, offset))

  @instructions.push(:load(into, base, offset))
}

// Writes the word at base + offset.
pub fn Builder.store(edit self, value: Register, base: Register, offset: Word = 0) {
  claim @adds(old self, :store(value, base, offset))

  @instructions.push(:store(value, base, offset))
}

// Writes the word below sp, and then lowers sp.
pub fn Builder.push(edit self, value: Register) {
  claim @adds(old self, :push(value))

  @instructions.push(:push(value))
}

// Reads the word at sp, raises sp, and then sets the register.
pub fn Builder.pop(edit self, into: Register) {
  claim @adds(old self, :pop(into))

  @instructions.push(:pop(into))
}

// Adds a word to the machine's output.
pub fn Builder.output(edit self, value: Register) {
  claim @adds(old self, :output(value))

  @instructions.push(:output(value))
}

pub fn Builder.jump(edit self, place: Str) {
  claim @adds_referring(old self, :jump(0), place)

  @add_referring(place, :jump(0))
}

pub fn Builder.jump_if_equal(edit self, a: Register, b: Register, place: Str) {
  claim @adds_referring(old self, :jump_if_equal(a, b, 0), place)

  @add_referring(place, :jump_if_equal(a, b, 0))
}

pub fn Builder.jump_if_different(edit self, a: Register, b: Register, place: Str) {
  claim @adds_referring(old self, :jump_if_different(a, b, 0), place)

  @add_referring(place, :jump_if_different(a, b, 0))
}

// Jumps if a < b, as signed numbers.
pub fn Builder.jump_if_less(edit self, a: Register, b: Register, place: Str) {
  claim @adds_referring(old self, :jump_if_less(a, b, 0), place)

  @add_referring(place, :jump_if_less(a, b, 0))
}

// Pushes the return address on both the ordinary stack and the protected one, and jumps.
pub fn Builder.call(edit self, place: Str) {
  claim @adds_referring(old self, :call(0), place)

  @add_referring(place, :call(0))
}

// Pops the return address from both stacks, and jumps there if the two copies are equal.
pub fn Builder.ret(edit self) {
  claim @adds(old self, :ret)

  @instructions.push(:ret)
}

// Lets computed calls and jumps that ask for this label arrive here. Running it does nothing.
pub fn Builder.landing(edit self, label: Str) {
  claim @instructions.last() is some(:landing(number)) and @names(number, label)
  claim @references == old @references

  @instructions.push(:landing(@label(label)))
}

// Calls the address in a register, which has to be that of a landing with this label.
pub fn Builder.call_computed(edit self, target: Register, label: Str) {
  claim @instructions.last() is some(:call_computed(register, number))
    and register == target
    and @names(number, label)
  claim @references == old @references

  @instructions.push(:call_computed(target, @label(label)))
}

// Jumps to the address in a register, which has to be that of a landing with this label.
pub fn Builder.jump_computed(edit self, target: Register, label: Str) {
  claim @instructions.last() is some(:jump_computed(register, number))
    and register == target
    and @names(number, label)
  claim @references == old @references

  @instructions.push(:jump_computed(target, @label(label)))
}

// Begins a `try`: marks the current frame, and puts a token for unwinding to it in a register. The
// mark ends when it or an earlier mark of its stack is used or dropped, when its frame or its stack
// ends, or at a restart.
pub fn Builder.mark(edit self, into: Register, handler: Str) {
  claim @adds_referring(old self, :mark(into, 0), handler)

  @add_referring(handler, :mark(into, 0))
}

// Ends a `try` in which nothing was thrown.
pub fn Builder.drop_mark(edit self, token: Register) {
  claim @adds(old self, :drop_mark(token))

  @instructions.push(:drop_mark(token))
}

// Throws: ends the frames that were entered since the mark, restores the sp that it was made with,
// and jumps to its handler. The other registers keep their values.
pub fn Builder.unwind(edit self, token: Register) {
  claim @adds(old self, :unwind(token))

  @instructions.push(:unwind(token))
}

// Makes a suspended stack with no frames, and puts its token in a register. It will start with
// this sp at the address in `entry`, which has to be that of a landing with this label.
pub fn Builder.new_stack(edit self, into: Register, entry: Register, label: Str, sp: Register) {
  claim @instructions.last() is some(:new_stack(a, b, c, number))
    and (a, b, c) == (into, entry, sp)
    and @names(number, label)
  claim @references == old @references

  @instructions.push(:new_stack(into, entry, sp, @label(label)))
}

// Suspends the running stack, and resumes the one whose token is in the register. That spends the
// token, and replaces it with one for the stack that was just suspended. Each stack has its own
// sp, and the other registers keep their values.
pub fn Builder.swap_stack(edit self, token: Register) {
  claim @adds(old self, :swap_stack(token))

  @instructions.push(:swap_stack(token))
}

// Like swap_stack, but ends the running stack with all its frames, and sets the register to 0.
pub fn Builder.end_stack(edit self, token: Register) {
  claim @adds(old self, :end_stack(token))

  @instructions.push(:end_stack(token))
}

// Spends a token, and ends its stack without running it.
pub fn Builder.discard_stack(edit self, token: Register) {
  claim @adds(old self, :discard_stack(token))

  @instructions.push(:discard_stack(token))
}

// Whether this is the earlier builder with this instruction added, which `finish` will leave alone.
spec fn Builder.adds(self, before: Builder, instruction: Instruction) -> Bool {
  @instructions == before.instructions + [instruction] and @references == before.references
}

// The same, for an instruction whose address `finish` will fill in with that of this place.
spec fn Builder.adds_referring(
  self,
  before: Builder,
  instruction: Instruction,
  place: Str,
) -> Bool {
  @instructions == before.instructions + [instruction]
    and @references == before.references + [Reference { at: before.instructions.size, place }]
}

spec fn Builder.names(self, label: Label, name: Str) -> Bool {
  label < @labels.size and @labels.keys()[label] == name
}

spec fn Builder.defines(self, name: Str) -> Bool {
  any place in @places { place.name == name }
}

spec fn Builder.defines_places_once(self) -> Bool {
  every j in 0..@places.size {
    every i in 0..j { @places[i].name != @places[j].name }
  }
}

// Whether these are the builder's instructions, with the addresses of its first `count` references
// filled in, and no other change.
spec fn Builder.is_linked_as(self, linked: [Instruction], count: Int) -> Bool {
  if linked.size != @instructions.size or not 0 <= count <= @references.size { return false }
  is_filled_in = every i in 0..count {
    at = @references[i].at
    any place in @places {
      place.name == @references[i].place and goes_to(linked[at], @instructions[at], place.address)
    }
  }

  is_filled_in and every at in 0..linked.size {
    linked[at] == @instructions[at] or any i in 0..count { @references[i].at == at }
  }
}

// Whether the linked instruction is the one that was written, with this address.
spec fn goes_to(linked: Instruction, written: Instruction, address: Address) -> Bool {
  match written {
    :set(into, _) => linked == :set(into, address)
    :jump(_) => linked == :jump(address)
    :jump_if_equal(a, b, _) => linked == :jump_if_equal(a, b, address)
    :jump_if_different(a, b, _) => linked == :jump_if_different(a, b, address)
    :jump_if_less(a, b, _) => linked == :jump_if_less(a, b, address)
    :call(_) => linked == :call(address)
    :mark(into, _) => linked == :mark(into, address)
    else => false
  }
}
