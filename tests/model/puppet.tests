// A program that runs whichever instruction the test chooses next.

import shadowcore { Builder, Program }

// One instruction, whose operand is r0. A store or a push writes r1, and a new stack's sp is r1.
pub type Operation =
  | call
  | call_computed
  | jump_computed
  | ret
  | store
  | push
  | mark
  | other_mark
  | drop_mark
  | unwind
  | new_stack
  | swap_stack
  | end_stack
  | discard_stack

pub const memory_words = 24

// Each operation is at a place of its own name. Wherever it leads, there's a jump through r14, so
// the test chooses the next operation by setting r14 and running three steps.
pub fn puppet() -> Program {
  var code = Builder.new()
  code.jump_computed(:r14, "operation")
  for operation in Operation.all {
    code.place(operation.name)
    code.landing("operation")
    match operation {
      :call => code.call("callee")
      :call_computed => code.call_computed(:r0, "function")
      :jump_computed => code.jump_computed(:r0, "function")
      :ret => code.ret()
      :store => code.store(:r1, :r0)
      :push => code.push(:r1)
      :mark => code.mark(:r0, "after mark")
      :other_mark => code.mark(:r0, "after other_mark")
      :drop_mark => code.drop_mark(:r0)
      :unwind => code.unwind(:r0)
      :new_stack => code.new_stack(:r0, entry: :r0, label: "function", sp: :r1)
      :swap_stack => code.swap_stack(:r0)
      :end_stack => code.end_stack(:r0)
      :discard_stack => code.discard_stack(:r0)
    }

    code.place("after {operation.name}")
    code.jump_computed(:r14, "operation")
  }

  code.place("function")
  code.landing("function")
  code.place("callee")
  code.jump_computed(:r14, "operation")
  code.finish() catch e { panic("{e}") }
}

pub fn address(program: Program, name: Str) -> Int {
  program.address_of(name) else panic("no {name}")
}

// An operation, with what's in its two registers.
pub data Move { operation: Operation, r0: Int, r1: Int }
