// Arithmetic, loads, stores and direct jumps, and the edges of memory and of the code.

import shadowcore { Builder, Machine, Register, Site }
import ./helpers { headline, machine_for, next_violation, output_of, violation_of }

test "arithmetic wraps at 64 bits" {
  var code = Builder.new()
  code.set(:r0, Int.max_value())
  code.set(:r1, 2)
  code.add(:r2, :r0, :r1)
  code.subtract(:r3, :r2, :r1)
  code.multiply(:r4, :r0, :r1)
  code.output(:r2)
  code.output(:r3)
  code.output(:r4)
  code.halt()
  expect output_of(code) == [Int.min_value() + 1, Int.max_value(), -2]
}

test "an address wraps as arithmetic does" {
  var code = Builder.new()
  code.place("main")
  code.set(:r0, Int.min_value())
  code.set(:r1, 7)
  code.store(:r1, :r0, Int.min_value() + 5)
  code.load(:r2, :r13, 5)
  code.output(:r2)
  code.halt()
  var machine = Machine.new(code.finish())
  expect machine.run(100) == :halted and machine.steps == 5 and machine.output == [7]
}

test "a load or a store outside memory is refused" {
  address = each(-1, 64, Int.min_value(), Int.max_value())
  var code = Builder.new()
  code.place("main")
  code.set(:r0, address)
  if each(true, false) { code.load(:r1, :r0) } else { code.store(:r1, :r0) }
  violation = violation_of(code)
  expect violation.kind == :bad_address and violation.at == Site { address: 1, name: "main+1" }
  expect violation.expected == :memory(64) and violation.actual == :outside_memory(address)
}

test "running off the end of the code is refused" {
  violation = violation_of(Builder.new())
  expect violation.kind == :end_of_code
  expect violation.actual == :code(Site { address: 0, name: "outside the program" })
}

test "a place may come after the last instruction, and a jump to it runs off the end" {
  var code = Builder.new()
  code.place("main")
  code.jump("end")
  code.place("end")
  var machine = Machine.new(code.finish())
  violation = next_violation(edit machine)
  expect headline(violation) == (:end_of_code, "outside the program", 1, 0)
  expect violation.at.address == 1
}

test "bitwise operations and moves" (a: Int, b: Int) {
  var code = Builder.new()
  code.set(:r0, a)
  code.set(:r1, b)
  code.bit_and(:r2, :r0, :r1)
  code.bit_or(:r3, :r0, :r1)
  code.bit_xor(:r4, :r0, :r1)
  code.move(:r5, :r0)
  for register in [Register.r2, :r3, :r4, :r5] { code.output(register) }
  code.halt()
  expect output_of(code) == [a & b, a | b, a ^ b, a]
}

test "conditional jumps compare signed numbers" {
  a = each(Int.min_value(), -1, 0, 1)
  b = each(-1, 0, Int.max_value())
  var code = Builder.new()
  code.set(:r0, a)
  code.set(:r1, b)
  is_taken = match each(0..3) {
    0 => {
      code.jump_if_equal(:r0, :r1, "taken")
      a == b
    }
    1 => {
      code.jump_if_different(:r0, :r1, "taken")
      a != b
    }
    else => {
      code.jump_if_less(:r0, :r1, "taken")
      a < b
    }
  }

  code.output(:r0)
  code.place("taken")
  code.halt()
  expect output_of(code).is_empty() == is_taken
}

test "the ordinary stack is memory, which loads and stores reach by an offset" {
  var code = Builder.new()
  code.push(:sp)
  code.push(:sp)
  code.load(:r0, :sp, 1)
  code.store(:r0, :sp, -2)
  code.pop(:sp)
  code.halt()
  var machine = machine_for(code)
  expect machine.run(10) == :halted
  expect machine.memory[60..] == [64, 0, 63, 64] and machine.register(:sp) == 63
}
