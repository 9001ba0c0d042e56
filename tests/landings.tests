// A computed call or jump only arrives at a landing with its label.

import shadowcore { Builder, Site }
import ./helpers { machine_for, next_violation, output_of, violation_of }

type Transfer = call | jump

// Goes to whatever address is in r0, and asks for the label "int -> int".
fn dispatcher(transfer: Transfer) -> Builder {
  var code = Builder.new()
  match transfer {
    :call => code.call_computed(:r0, "int -> int")
    :jump => code.jump_computed(:r0, "int -> int")
  }

  code.halt()
  code.place("double")
  code.landing("int -> int")
  code.halt()
  code.place("destroy")
  code.landing("object -> void")
  code.halt()
  code.place("negate")
  code.landing("int -> int")
  code.halt()
  code
}

test "of all addresses, only the landings with the same label are accepted" {
  target = each(-2..10)
  transfer = each(Transfer.all)
  var machine = machine_for(dispatcher(transfer))
  machine.set_register(:r0, target)
  if target is 2 | 6 {
    expect machine.run(1) == :out_of_steps and machine.pc == target
    expect machine.calls().size == if transfer == :call { 1 } else { 0 }
  } else {
    violation = next_violation(edit machine)
    expect violation.kind == :bad_landing and violation.expected == :landing("int -> int")
    expect machine.pc == 0 and machine.register(:sp) == 64 and violation.calls.is_empty()
  }
}

test "a violation says which label was found, or that there was none" {
  var machine = machine_for(dispatcher(:call))
  machine.set_register(:r0, 4)
  expect next_violation(edit machine).actual
    == :landing(Site { address: 4, name: "destroy" }, "object -> void")
  machine.set_register(:r0, 3)
  expect next_violation(edit machine).actual == :code(Site { address: 3, name: "double+1" })
}

test "a label that no landing has matches nothing" {
  var code = Builder.new()
  code.landing("real")
  code.call_computed(:r0, "misspelled")
  expect violation_of(code).expected == :landing("misspelled")
}

test "a computed tail call returns to the first caller" {
  var code = Builder.new()
  code.set_address(:r0, "first")
  code.call_computed(:r0, "function")
  code.call("second")  // A direct call passes through a landing.
  code.halt()
  code.place("first")
  code.landing("function")
  code.set_address(:r0, "second")
  code.jump_computed(:r0, "function")
  code.place("second")
  code.landing("function")
  code.add_constant(:r1, :r1, 1)
  code.output(:r1)
  code.ret()
  expect output_of(code) == [1, 2]
}
