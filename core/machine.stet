// The core itself, which runs a program.

import ./act { Act, max_calls }
import ./code { Address, Instruction, Label, Program, Register, Site, Word }
import ./deaths { Death }
import ./history { Action, Entry, History }
import ./parking { Parking, Suspended }
import ./stack { Frame, Mark, Stack }
import ./token as tokens
import ./tracer { Tracer, Tracing }
import ./violation { Actual, Call, Event, Expected, Kind, Protected, Violation, Waiting }
import ./violation { BadReturn, BadToken, Cause, Culprit, CulpritKind, Ending, Reason, Writer }

part cause_rules
part explaining
part mark_rules
part ordinary_rules
part rules
part token_rules
part token_terms
part tracing
part violation_rules

pub type Machine {
  // The host may change memory and registers between runs, just as a bug or an attacker could.
  pub memory: List<Word>,
  registers: [Word; 16] = [0; 16],
  pub readonly output: List<Word> = [],
  // The next instruction to run, and how many have run so far.
  pub readonly pc: Address = 0,
  pub readonly steps: Int = 0,
  // How many had run at the latest restart, which is the step of the first one after it.
  restarted_at: Int = 0,
  pub readonly program: Program,
  // The most frames and the most marks that a stack may hold, and the most suspended stacks.
  protected_limit: Size,
  // The protected state: the running stack, and the suspended ones.
  stack: Stack = Stack.new(0),
  parking: Parking = Parking.new(),
  next_stack: Int = 1,
  next_mark: Word = tokens.first_mark,
  recent: History,
  tracer: Tracer?,
}
  claim tokens.first_mark <= @next_mark <= tokens.first_resume and @next_mark % tokens.spacing == 0
  claim every entry in @recent.remembered() { entry.token % tokens.spacing == 0 }
  claim marks_were_given(@stack, @parking, @next_mark)
  claim marks_are_distinct(@stack, @parking)
  claim is_within_limit(@stack, @parking, @protected_limit)
  claim if @tracer is some(tracer) { is_up_to_date(tracer, @stack, @parking) }
  // Nothing that a program or its host does brings back a mark that has ended.
  claim every pub method {
    every token: Word {
      if mark_has_ended(token, old @stack, old @parking, old @next_mark) {
        mark_has_ended(token, @stack, @parking, @next_mark)
      }
    }
  }
  // Nor does it make a spent token good again, or change the code or the limit.
  claim every pub method {
    every token: Word {
      if (old @parking).is_spent(token) { @parking.is_spent(token) }
    }
  }
  claim every pub method {
    identical(@program, old @program) and @protected_limit == old @protected_limit
  }
  // Only a run or a restart changes the protected state, or the record of what has run.
  claim every pub method except [run, restart] {
    identical((@stack, @parking, @next_mark, @pc), old (@stack, @parking, @next_mark, @pc))
      and identical(
        (@steps, @restarted_at, @next_stack, @recent, @tracer),
        old (@steps, @restarted_at, @next_stack, @recent, @tracer),
      )
  }

pub type Outcome = halted | out_of_steps | violation(Violation)

// Why an instruction didn't run. It's small, so that the loop stays fast, and `outcome_of` works
// out the rest from the machine's state.
type Stop =
  | halt
  | bad_address(Word)
  | end_of_code
  | bad_return
  | bad_landing(Word, Label)
  | bad_mark(Word)
  | bad_resume(Word)
  | full(Protected)

// Memory and registers start at zero, except for sp, which is just past the end of memory. The
// machine remembers its last history_size events, to explain a violation with. With tracing, it
// also remembers enough to give a violation's cause. No stack may hold more than protected_limit
// frames or marks, and no more than that many stacks may be suspended.
pub fn Machine.new(
  take program: Program,
  memory_words: Size = 65_536,
  history_size: Size = 32,
  tracing: Tracing? = none,
  protected_limit: Size = 1_048_576,
) -> Machine {
  claim identical(result.program, old program) and result.pc == 0 and result.steps == 0
  claim result.restarted_at == 0 and result.protected_limit == protected_limit
  claim result.stack.frames.size == 0 and result.stack.marks.size == 0
  claim result.stack.number == 0 and result.next_stack == 1
  claim result.recent.capacity == history_size and result.recent.remembered().size == 0
  claim every token: Word {
    result.parking.stack_for(token) is none and not result.parking.is_spent(token)
  }

  claim result.tracer?.dead.capacity() == tracing?.max_dead_tokens
  claim if result.tracer is some(tracer) { tracer.writes.size == 0 and tracer.dead.size() == 0 }

  claim result.memory.size == memory_words and result.memory.all(word => word == 0)
  claim every register: Register {
    result.value(register) == if register == :sp { memory_words } else { 0 }
  }

  var machine = Machine {
    program,
    memory: List.filled(memory_words, 0),
    protected_limit,
    recent: History.new(history_size),
    tracer: tracing.map(options => Tracer.new(options)),
  }

  machine.set_register(:sp, memory_words)
  machine
}

pub fn Machine.register(self, register: Register) -> Word {
  claim result == @value(register)

  @registers[Int(register)]
}

pub fn Machine.set_register(edit self, register: Register, value: Word) {
  claim identical(self, Machine { ..old self, registers: @registers })
  claim every other: Register {
    @value(other) == if other == register { value } else { (old self).value(other) }
  }

  @registers[Int(register)] = value
}

// Goes back to the start of the program, as on a new machine, but keeps memory and the count of
// steps. Every live token ends. None is ever given out again, since memory or the host may still
// hold a copy.
pub fn Machine.restart(edit self) {
  claim @memory == old @memory and @steps == old @steps and @restarted_at == @steps
  claim @pc == 0 and @stack.frames.size == 0
  claim @stack.number == 0 and @next_stack == 1 and @output.size == 0
  claim @recent.capacity == old @recent.capacity and @recent.remembered().size == 0
  claim every register: Register {
    @value(register) == if register == :sp { @memory.size } else { 0 }
  }

  claim every token: Word {
    not @is_live(token) and @has_given(token) == (old self).has_given(token)
  }

  claim notes_restart(old @tracer, @tracer)
  claim never panics
  claim terminates

  @pc = 0
  @restarted_at = @steps
  @registers = [0; 16]
  @set_register(:sp, @memory.size)
  @output.clear()
  @recent = History.new(@recent.capacity)
  @stack = Stack.new(0)
  @next_stack = 1
  @parking.clear()
  if edit @tracer is some(tracer) { tracer.note_restart() }
}

// Runs at most max_steps instructions. Another call carries on from where this one stopped, and
// after a violation it tries the same instruction again.
pub fn Machine.run(edit self, max_steps: Size) -> Outcome {
  // A run is a chain of instructions that each keep the rules, and nothing else.
  claim any trace: Trace { trace.leads(old self, self) }

  // It uses all of its steps, unless it comes to a halt or to an instruction that breaks a rule.
  claim match result {
    :out_of_steps => @steps - old @steps == max_steps
    :halted => @steps - old @steps < max_steps and @is_at_halt()
    :violation(_) => @steps - old @steps < max_steps and not @is_at_halt() and not @may_step()
  }

  claim if result is :violation(violation) { @is_explained_by(violation) }

  // A crash or a hang would refuse a program just as a violation does.
  claim never panics except [counter_is_full, Parking.add_slot, Program.label_name]
  claim terminates

  if @tracer is not none { return @run_traced(max_steps) }

  var pc: Address = @pc
  spec var trace = Trace { states: [self] }
  for done in 0..max_steps {
    invariant pc == @pc and @tracer is none and @steps == old @steps + done
    invariant trace.leads(old self, self)

    pc = @step(pc) catch stop { return @outcome_of(stop) }
    spec trace = Trace { states: trace.states + [self] }
  }

  :out_of_steps
}

// Runs one instruction and returns the new @pc, or fails and changes nothing. The caller passes @pc
// back in, since keeping it in a local saves a quarter of the time.
inline fn Machine.step(edit self, pc: Address) -> Address fails Stop {
  proved require pc == @pc and @tracer is none

  claim @tracer is none
  claim succeeds == (old self).may_step()
  claim if succeeds { result == @pc } else { identical(self, old self) }
  claim if succeeds { keeps_stack_rules(old self, self) }
  claim if succeeds { keeps_mark_rules(old self, self) }
  claim if succeeds { keeps_ordinary_rules(old self, self) }
  claim if succeeds { keeps_records(old self, self) }
  claim (fails :halt) == (old self).is_at_halt()
  claim if fails stop { (old self).is_stopped_by(stop) }

  instruction = @program.instructions.get(pc) else fail :end_of_code
  var next: Address = pc + 1
  match instruction {
    :halt => fail :halt
    :set(into, value) => @set_register(into, value)
    :add_constant(into, a, constant) => @set_register(into, @register(a) +% constant)
    :add(into, a, b) => @set_register(into, @register(a) +% @register(b))
    :subtract(into, a, b) => @set_register(into, @register(a) -% @register(b))
    :multiply(into, a, b) => @set_register(into, @register(a) *% @register(b))
    :bit_and(into, a, b) => @set_register(into, @register(a) & @register(b))
    :bit_or(into, a, b) => @set_register(into, @register(a) | @register(b))
    :bit_xor(into, a, b) => @set_register(into, @register(a) ^ @register(b))
    :load(into, base, offset) => @set_register(into, @load(@register(base) +% offset))
    :store(value, base, offset) => @store(@register(base) +% offset, @register(value))
    :push(value) => @push(@register(value))
    :pop(into) => @set_register(into, @pop())
    :output(value) => @output.push(@register(value))
    :jump(target) => next = target
    :jump_if_equal(a, b, target) => if @register(a) == @register(b) { next = target }
    :jump_if_different(a, b, target) => if @register(a) != @register(b) { next = target }
    :jump_if_less(a, b, target) => if @register(a) < @register(b) { next = target }
    :call(target) => next = @call(target)
    :ret => next = @ret()
    :landing(_) => {}
    :call_computed(target, label) => next = @call(@landing_at(@register(target), label))
    :jump_computed(target, label) =>
      next = @record(:jump_computed, @landing_at(@register(target), label))
    :mark(into, handler) => @set_register(into, @mark(handler))
    :drop_mark(token) => @drop_mark(@register(token))
    :unwind(token) => next = @unwind(@register(token))
    :new_stack(into, entry, top, label) => {
      @set_register(into, @new_stack(@landing_at(@register(entry), label), @register(top)))
    }
    :swap_stack(token) => next = @swap_stack(token)
    :end_stack(token) => next = @end_stack(token)
    :discard_stack(token) => _ = @redeem(:discard_stack, @register(token))
  }

  @pc = next
  @steps = @steps.checked_add(1) else counter_is_full()
  next
}

// A machine would have to do nothing but make marks for months to get here.
fn counter_is_full() -> never { panic("a count of steps, marks or stacks has overflowed") }

inline fn Machine.check_address(self, address: Word) fails Stop {
  if not 0 <= address < @memory.size { fail :bad_address(address) }
}

inline fn Machine.load(self, address: Word) -> Word fails Stop {
  @check_address(address)
  @memory[address]
}

inline fn Machine.store(edit self, address: Word, value: Word) fails Stop {
  @check_address(address)
  @memory[address] = value
}

inline fn Machine.push(edit self, value: Word) fails Stop {
  address = @register(:sp) -% 1
  @store(address, value)
  @set_register(:sp, address)
}

inline fn Machine.pop(edit self) -> Word fails Stop {
  value = @load(@register(:sp))
  @set_register(:sp, @register(:sp) + 1)
  value
}

// Every computed target passes through here to become an address.
inline fn Machine.landing_at(self, target: Word, label: Label) -> Address fails Stop {
  if @program.instructions.get(target) is some(:landing(found)) and found == label { return target }
  fail :bad_landing(target, label)
}

// Adds the current instruction to the history, and returns its target.
inline fn Machine.record(
  edit self,
  action: Action,
  to: Address,
  token: Word = 0,
) -> ignorable Address {
  proved require token % tokens.spacing == 0

  @recent.add(Entry { step: @steps, stack: @stack.number, action, from: @pc, to, token })
  to
}

// The methods from here on use the protected stack. Those that transfer control return where to.
// They'd leave a tracer out of date, so `run_traced` takes it out of the machine first.

inline fn Machine.call(edit self, callee: Address) -> Address fails Stop {
  proved require @tracer is none

  if @stack.frames.size >= @protected_limit {
    // The limit is only blamed when nothing else is wrong.
    @check_address(@register(:sp) -% 1)
    fail :full(:frames)
  }

  return_to = @pc + 1
  @push(return_to)
  @stack.enter(Frame { callee, return_to })
  @record(:call, callee)
}

inline fn Machine.ret(edit self) -> Address fails Stop {
  proved require @tracer is none

  frame = @stack.frames.last() else fail :bad_return
  if @memory.get(@register(:sp)) != frame.return_to { fail :bad_return }
  @set_register(:sp, @register(:sp) + 1)
  @stack.leave()
  @record(:ret, frame.return_to)
}

// Returns the new mark's token.
inline fn Machine.mark(edit self, handler: Address) -> Word fails Stop {
  proved require @tracer is none

  if @stack.marks.size >= @protected_limit { fail :full(:marks) }
  token = @next_mark
  if token == tokens.first_resume { counter_is_full() }
  @next_mark += tokens.spacing
  @stack.mark(token, handler, @register(:sp))
  @record(:mark, handler, token)
  token
}

inline fn Machine.drop_mark(edit self, token: Word) fails Stop {
  proved require @tracer is none

  mark = @stack.drop_mark(token) else fail :bad_mark(token)
  @record(:drop_mark, mark.handler, token)
}

inline fn Machine.unwind(edit self, token: Word) -> Address fails Stop {
  proved require @tracer is none

  mark = @stack.unwind(token) else fail :bad_mark(token)
  @set_register(:sp, mark.sp)
  @record(:unwind, mark.handler, token)
}

// Returns the new stack's token.
fn Machine.new_stack(edit self, entry: Address, sp: Word) -> Word fails Stop {
  proved require @tracer is none

  if @parking.size >= @protected_limit { fail :full(:suspended_stacks) }
  stack = Stack.new(@next_stack)
  @next_stack = @next_stack.checked_add(1) else counter_is_full()
  token = @parking.park(Suspended { stack, pc: entry, sp })
  @record(:new_stack, entry, token)
  token
}

inline fn Machine.redeem(edit self, action: Action, token: Word) -> Suspended fails Stop {
  proved require @tracer is none

  suspended = @parking.redeem(token) else fail :bad_resume(token)
  @record(action, suspended.pc, token)
  suspended
}

inline fn Machine.swap_stack(edit self, register: Register) -> Address fails Stop {
  proved require @tracer is none

  Suspended { stack, pc, sp } = take @redeem(:swap_stack, @register(register))
  @stack.trim_if_worthwhile()
  left = Suspended { stack: replace(edit @stack, stack), pc: @pc + 1, sp: @register(:sp) }
  @set_register(:sp, sp)
  @set_register(register, @parking.park(left))
  pc
}

inline fn Machine.end_stack(edit self, register: Register) -> Address fails Stop {
  proved require @tracer is none

  Suspended { stack, pc, sp } = take @redeem(:end_stack, @register(register))
  @stack = stack
  @set_register(:sp, sp)
  @set_register(register, 0)
  pc
}

// Returns the calls in progress on the running stack, with the innermost first.
pub fn Machine.calls(self) -> List<Call> {
  claim @has_calls(result)

  @stack.frames.reversed().map(frame => @call_of(frame))
}

fn Machine.call_of(self, frame: Frame) -> Call {
  Call { from: @program.site(frame.return_to - 1), to: @program.site(frame.callee) }
}

// Returns the latest events on all stacks, with the oldest first.
pub fn Machine.history(self) -> List<Event> {
  claim @has_history(result)

  @recent.oldest_first().map(entry => Event {
    step: entry.step,
    stack: entry.stack,
    action: entry.action,
    from: @program.site(entry.from),
    to: @program.site(entry.to),
    token: if entry.token == 0 { none } else { entry.token },
  })
}
