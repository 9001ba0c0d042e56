// The random choices that a comparison makes.

import random
import shadowcore { Program, Tracing }
import ./model { Model }
import ./puppet { Move, Operation, address, memory_words }

pub fn draw_tracing(edit rng: random.Rng) -> Tracing {
  Tracing { max_dead_tokens: if rng.chance(0.5) { rng.below(12) } else { 65_536 } }
}

// Each comparison favors some operations, so that different ones pile up.
pub fn draw_weights(edit rng: random.Rng) -> List<F64> { Operation.all.map(_ => rng.float() + 0.1) }

pub fn draw_move(edit rng: random.Rng, weights: [F64], model: Model, program: Program) -> Move {
  operation = Operation.all[rng.weighted(weights) else panic("no weights")]
  r0 = draw_operand(edit rng, model, program, operation)
  Move { operation, r0, r1: rng.below(memory_words + 2) }
}

// Chooses r0. It's usually sensible, so that runs get deep, and otherwise it's an old token, a near
// miss or an address.
fn draw_operand(edit rng: random.Rng, model: Model, program: Program, operation: Operation) -> Int {
  sensible: List<Int> = match operation {
    :drop_mark | :unwind => model.live_marks().map(live => live.0)
    :swap_stack | :end_stack | :discard_stack => model.live_resumes().map(live => live.0)
    :store => [model.stacks[model.running].sp + rng.below(3)]
    else => [address(program, "function")]
  }

  if rng.chance(0.6) and rng.choice(sensible) is some(word) { return word }
  if rng.chance(0.8) and rng.choice(model.tokens()) is some(token) {
    if rng.chance(0.7) { return token }
    return if rng.chance(0.6) {
      token ^ (1 <<% rng.below(64))
    } else {
      token + rng.between(-255, 255)
    }
  }

  rng.between(-2, 45)
}

// Changes sp, a word near it, or the size of memory, as a host may between runs.
pub fn meddle(edit rng: random.Rng, edit model: Model) {
  at = model.stacks[model.running].sp + rng.between(-1, 1)
  if rng.chance(0.3) {
    model.stacks[model.running].sp = at
  } else if rng.chance(0.6) and 0 <= at < model.memory.size {
    model.memory[at] = rng.below(3)
  } else {
    size = memory_words + rng.between(-2, 2)
    model.memory.truncate(size)
    model.memory.grow_to(size, rng.below(2))
  }
}
