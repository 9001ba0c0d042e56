// A return only goes ahead if both copies of its address agree.

import shadowcore { Builder, Call, Site }
import ./helpers { machine_for, next_violation, output_of, violation_of }

test "a recursive function returns through every frame" {
  var code = Builder.new()
  code.set(:r0, 10)
  code.call("factorial")
  code.output(:r1)
  code.halt()
  code.place("factorial")
  code.set(:r1, 1)
  code.jump_if_less(:r0, :r1, "done")
  code.push(:r0)
  code.add_constant(:r0, :r0, -1)
  code.call("factorial")
  code.pop(:r0)
  code.multiply(:r1, :r1, :r0)
  code.place("done")
  code.ret()
  expect output_of(code) == [3_628_800]
}

// main calls outer, which calls inner, which flips these bits of its return address.
fn flipping(bits: Int) -> Builder {
  var code = Builder.new()
  code.place("main")
  code.call("outer")
  code.halt()
  code.place("outer")
  code.call("inner")
  code.ret()
  code.place("inner")
  code.load(:r0, :sp)
  code.set(:r1, bits)
  code.bit_xor(:r0, :r0, :r1)
  code.store(:r0, :sp)
  code.ret()
  code
}

test "a return address that's wrong in any one bit is refused" {
  bit: Int = 1 <<% each(0..64)
  violation = violation_of(flipping(bit))
  expect violation.kind == :return_mismatch
  expect violation.expected == :code(Site { address: 3, name: "outer+1" })
  expect violation.actual is :code(site) and site.address == 3 ^ bit
}

test "a return address that's written again with the same value is accepted" {
  expect output_of(flipping(0)) == []
}

test "a return can't skip a frame, and the violation lists the calls in progress" {
  violation = violation_of(flipping(2))
  expect violation.actual == :code(Site { address: 1, name: "main+1" })
  expect violation.calls == [
    Call { from: Site { address: 2, name: "outer" }, to: Site { address: 4, name: "inner" } },
    Call { from: Site { address: 0, name: "main" }, to: Site { address: 2, name: "outer" } },
  ]
}

test "a refused return goes ahead once the host has mended the ordinary copy" {
  var machine = machine_for(flipping(2))
  expect next_violation(edit machine) == next_violation(edit machine)
  machine.memory[machine.register(:sp)] = 3
  expect machine.run(10) == :halted and machine.register(:sp) == 64
}

test "pushing an address doesn't make it somewhere to return to" {
  var code = Builder.new()
  code.set_address(:r0, "gadget")
  code.push(:r0)
  code.ret()
  code.place("gadget")
  code.halt()
  violation = violation_of(code)
  expect violation.kind == :return_without_call and violation.expected == :no_return
  expect violation.actual == :code(Site { address: 3, name: "gadget" })
}

test "a return with sp outside memory has no second copy to agree with" {
  var code = Builder.new()
  code.call("callee")
  code.place("callee")
  code.set(:sp, -5)
  code.ret()
  violation = violation_of(code)
  expect violation.kind == :return_mismatch and violation.actual == :outside_memory(-5)
}

test "a call that overflows the ordinary stack leaves no protected frame" {
  var code = Builder.new()
  code.place("forever")
  code.call("forever")
  violation = violation_of(code)
  expect violation.actual == :outside_memory(-1) and violation.calls.size == 64
}

test "overwriting all of memory leaves the protected stack as it was" {
  var code = Builder.new()
  code.call("wipe")
  code.place("back")
  code.halt()
  code.place("wipe")
  code.set(:r1, 64)
  code.place("next")
  code.store(:r1, :r0)
  code.add_constant(:r0, :r0, 1)
  code.jump_if_less(:r0, :r1, "next")
  code.ret()
  expect violation_of(code).expected == :code(Site { address: 1, name: "back" })
}
