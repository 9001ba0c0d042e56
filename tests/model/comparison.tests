// Compares the core with the model on random operations, and checks that those reach every case.

import random
import shadowcore { Cause, Kind, Violation, Writer }
import ./checking { Trio, culprits }
import ./drawing { draw_move, draw_tracing, draw_weights, meddle }
import ./puppet { Operation, puppet }

// Tries random operations on the model, a machine, and its twin that's tracing.
fn compare(
  seed: u64,
  count: Int,
  edit seen: Seen,
  restarts: Bool = false,
  limit: Size = 1_048_576,
) {
  program = puppet()
  var rng = random.new(seed)
  var trio = Trio.new(program, limit, draw_tracing(edit rng))
  weights = draw_weights(edit rng)
  for _ in 0..count {
    if rng.chance(0.04) {
      meddle(edit rng, edit trio.model)
      trio.copy_memory_and_sp()
    }

    if restarts and rng.chance(0.03) { trio.restart() }
    move = draw_move(edit rng, weights, trio.model, program)
    seen.note(move.operation, trio.attempt(move))
  }
}

// Each operation with how it ended, each sort of cause, and which of a cause's instructions ran
// before a restart.
data Seen {
  endings: Set<(Operation, Kind?)> = Set(),
  causes: Set<Text> = Set(),
  runs: Set<List<Bool>> = Set(),
}

fn Seen.note(edit self, operation: Operation, violation: Violation?) {
  @endings.add((operation, violation?.kind))
  if violation?.cause is some(cause) {
    @causes.add(sort_of(cause))
    @runs.add(culprits(cause).map(culprit => culprit.before_restart))
  }
}

fn sort_of(cause: Cause) -> Text {
  match cause {
    :overwritten(bad_return) => "overwritten, {sort_of_writer(bad_return.writer)}"
    :sp_moved(bad_return) => "sp moved, {sort_of_writer(bad_return.writer)}"
    :token(token) => token.ended.map(end => "{end.by.kind.name}, {end.reason.name}") else "live"
    :restarted(_) => "restarted"
    :forgotten => "forgotten"
  }
}

fn sort_of_writer(writer: Writer?) -> Str {
  match writer {
    some(:instruction(culprit)) => culprit.kind.name
    some(:host) => "host"
    some(:never_written) => "never written"
    none => "no writer"
  }
}

test "the core agrees with the model" (seed: u64) {
  var seen = Seen {}
  compare(seed, 300, edit seen)
}

test "the core agrees with the model across restarts" (seed: u64) {
  var seen = Seen {}
  compare(seed, 300, edit seen, restarts: true)
}

test "the core agrees with the model at a small limit" (seed: u64, limit: u8) {
  var seen = Seen {}
  compare(seed, 300, edit seen, restarts: true, limit: limit % 5)
}

test "the comparison reaches the limit with just the operations that add something" {
  var seen = Seen {}
  for seed in 0..5 { compare(u64(seed), 300, edit seen, limit: 2) }
  expect Operation.all.filter(operation => seen.endings.has((operation, :protected_full)))
    == [:call, :call_computed, :mark, :other_mark, :new_stack]
}

test "the comparison reaches a token that a restart ended, and culprits on each side of one" {
  var seen = Seen {}
  for seed in 0..5 { compare(u64(seed), 300, edit seen, restarts: true) }
  expect seen.causes.has("restarted")
  expect seen.runs.has_all(Set.of([[false], [true], [false, false], [true, true]]))
}

test "the comparison reaches every way that an operation can end, and every sort of cause" {
  var seen = Seen {}
  for seed in 0..100 { compare(u64(seed), 300, edit seen) }
  compare(0, 300, edit seen, limit: 2)
  expect Operation.all.all(operation => seen.endings.has((operation, none)))
  expect Kind.all.all(kind => kind == :end_of_code or seen.endings.any(ending => ending.1 == kind))
  for writer in ["store", "push", "call", "host", "no writer"] {
    expect seen.causes.has("overwritten, {writer}") and seen.causes.has("sp moved, {writer}")
  }

  for sort in ["sp moved, never written", "live", "forgotten"] { expect seen.causes.has(sort) }
  for (by, reasons) in [
    ("unwind", ["used", "earlier_mark"]),
    ("drop_mark", ["dropped", "earlier_mark"]),
    ("end_stack", ["resumed", "stack_ended"]),
    ("discard_stack", ["discarded", "stack_ended"]),
  ] {
    for reason in reasons { expect seen.causes.has("{by}, {reason}") }
  }

  expect seen.causes.has("ret, frame_returned") and seen.causes.has("swap_stack, resumed")
}
