// What each instruction does to the pc, the registers, memory and the output, in the same form as
// the rules in rules.stet. Without these, any instruction could stray from its path, or spoil a
// token or a return address, and a program that kept the rules would be refused.

part of machine

spec fn keeps_ordinary_rules(before: Machine, after: Machine) -> Bool {
  opaque
  identical(after.program, before.program)
    and goes_where_told(before, after)
    and sets_registers(before, after)
    and writes_memory(before, after)
    and writes_output(before, after)
}

// Control goes on to the next instruction, unless this one says where to go.
spec fn goes_where_told(before: Machine, after: Machine) -> Bool {
  next = before.pc + 1
  match before.next_instruction() {
    :jump(target) | :call(target) => after.pc == target
    :jump_if_equal(a, b, target) => {
      after.pc == if before.value(a) == before.value(b) { target } else { next }
    }
    :jump_if_different(a, b, target) => {
      after.pc == if before.value(a) != before.value(b) { target } else { next }
    }
    :jump_if_less(a, b, target) => {
      after.pc == if before.value(a) < before.value(b) { target } else { next }
    }
    // Each of these has a rule of its own.
    :ret | :call_computed(_, _) | :jump_computed(_, _) => true
    :unwind(_) | :swap_stack(_) | :end_stack(_) => true
    else => after.pc == next
  }
}

// An instruction changes only the register that it names, and sp if it uses a stack.
spec fn sets_registers(before: Machine, after: Machine) -> Bool {
  sp = before.value(:sp)
  every register: Register {
    now = after.value(register)
    match before.next_instruction() {
      :set(into, value) if register == into => now == value
      :add_constant(into, a, constant) if register == into => now == before.value(a) +% constant
      :add(into, a, b) if register == into => now == before.value(a) +% before.value(b)
      :subtract(into, a, b) if register == into => now == before.value(a) -% before.value(b)
      :multiply(into, a, b) if register == into => now == before.value(a) *% before.value(b)
      :bit_and(into, a, b) if register == into => now == before.value(a) & before.value(b)
      :bit_or(into, a, b) if register == into => now == before.value(a) | before.value(b)
      :bit_xor(into, a, b) if register == into => now == before.value(a) ^ before.value(b)
      :load(into, base, offset) if register == into => {
        before.memory.get(before.value(base) +% offset) == now
      }
      :pop(into) if register == into => before.memory.get(sp) == now
      :pop(_) | :ret if register == :sp => now == sp + 1
      :push(_) | :call(_) | :call_computed(_, _) if register == :sp => now == sp - 1
      // The rules about tokens say what these get.
      :mark(into, _) | :new_stack(into, _, _, _) if register == into => true
      :swap_stack(into) | :end_stack(into) if register == into or register == :sp => true
      :unwind(_) if register == :sp => true
      else => now == before.value(register)
    }
  }
}

// A store, a push or a call writes one word, and nothing else writes any.
spec fn writes_memory(before: Machine, after: Machine) -> Bool {
  top = before.value(:sp) - 1
  match before.next_instruction() {
    :store(value, base, offset) => {
      writes_word(before, after, before.value(base) +% offset, before.value(value))
    }
    :push(value) => writes_word(before, after, top, before.value(value))
    :call(_) | :call_computed(_, _) => writes_word(before, after, top, before.pc + 1)
    else => after.memory == before.memory
  }
}

spec fn writes_word(before: Machine, after: Machine, address: Int, word: Int) -> Bool {
  after.memory.size == before.memory.size and every at, now in after.memory {
    now == if at == address { word } else { before.memory[at] }
  }
}

spec fn writes_output(before: Machine, after: Machine) -> Bool {
  :output(value) = before.next_instruction() else return after.output == before.output
  after.output == before.output + [before.value(value)]
}
