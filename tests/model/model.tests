// A plain model of the core, written from the rules in NOTES.md and README.md. It forgets nothing
// and reuses nothing: each frame has an identity, and each token has a record for good. It doesn't
// know how tokens are written.

import shadowcore { Kind, Program, Protected }
import ./puppet { Move, address, memory_words }

pub data ModelFrame { id: Int, return_to: Int, callee: Int = -1, saved_at: Int = -1 }

// The first frame stands for the code that nothing called.
pub data ModelStack { frames: List<ModelFrame>, pc: Int, sp: Int }

pub data ModelMark {
  stack: Int,
  frame: Int,
  handler: Int,
  sp: Int,
  made: Int,
  is_used: Bool = false,
}

pub data ModelResume { stack: Int, is_used: Bool = false }

pub data Model {
  limit: Int,
  memory: List<Int> = List.filled(memory_words, 0),
  stacks: List<ModelStack> = [ModelStack { frames: [bottom(0)], pc: 0, sp: memory_words }],
  running: Int = 0,
  first_stack: Int = 0,  // The one that the program last started on.
  marks: Map<Int, ModelMark> = Map(),
  resumes: Map<Int, ModelResume> = Map(),
  clock: Int = 0,
}

fn bottom(id: Int) -> ModelFrame { ModelFrame { id, return_to: -1 } }

pub fn Model.is_live(self, mark: ModelMark) -> Bool {
  not mark.is_used and @stacks[mark.stack].frames.any(frame => frame.id == mark.frame)
}

fn Model.store(edit self, at: Int, value: Int) fails Kind {
  if at < 0 or at >= @memory.size { fail :bad_address }
  @memory[at] = value
}

fn Model.call(edit self, target: Int) fails Kind {
  return_to = @stacks[@running].pc
  @store(@stacks[@running].sp - 1, return_to)
  @need_room(:frames)
  edit stack = @stacks[@running]
  stack.sp -= 1
  stack.frames.push(ModelFrame { id: @clock, return_to, callee: target, saved_at: stack.sp })
  stack.pc = target
}

fn Model.ret(edit self) fails Kind {
  edit stack = @stacks[@running]
  if stack.frames.size == 1 { fail :return_without_call }
  return_to = stack.frames[stack.frames.size - 1].return_to
  if @memory.get(stack.sp) != return_to { fail :return_mismatch }
  stack.frames.pop()
  stack.sp += 1
  stack.pc = return_to
}

fn Model.use_mark(edit self, token: Int) -> ModelMark fails Kind {
  mark = @marks.get(token) else fail :not_a_token
  if not @is_live(mark) { fail :expired_mark }
  if mark.stack != @running { fail :foreign_mark }
  for _, edit other in @marks {
    if other.stack == mark.stack and other.made >= mark.made { other.is_used = true }
  }

  mark
}

fn Model.use_resume(edit self, token: Int) -> Int fails Kind {
  edit resume = @resumes.get(token) else fail :not_a_token
  if resume.is_used { fail :spent_token }
  resume.is_used = true
  resume.stack
}

// `given` is what the real core left in r0, which is the new token if the operation makes one.
pub fn Model.apply(edit self, program: Program, move: Move, given: Int) fails Kind {
  Move { operation, r0, r1 } = move
  @clock += 1
  here = @running
  next = address(program, "after {operation.name}")
  @stacks[here].pc = next
  if operation is :call_computed | :jump_computed | :new_stack
      and r0 != address(program, "function") {
    fail :bad_landing
  }

  match operation {
    :call => @call(address(program, "callee"))
    :call_computed => @call(r0)
    :jump_computed => @stacks[here].pc = r0
    :ret => @ret()
    :store => @store(r0, r1)
    :push => {
      @store(@stacks[here].sp - 1, r1)
      @stacks[here].sp -= 1
    }
    :mark | :other_mark => {
      @need_room(:marks)
      stack = @stacks[here]
      frame = stack.frames[stack.frames.size - 1].id
      @marks[given] = ModelMark { stack: here, frame, handler: next, sp: stack.sp, made: @clock }
    }
    :drop_mark => _ = @use_mark(r0)
    :unwind => {
      mark = @use_mark(r0)
      edit stack = @stacks[here]
      while stack.frames.last()?.id != mark.frame { stack.frames.pop() }
      stack.pc = mark.handler
      stack.sp = mark.sp
    }
    :new_stack => {
      @need_room(:suspended_stacks)
      @resumes[given] = ModelResume { stack: @stacks.size }
      @stacks.push(ModelStack { frames: [bottom(@clock)], pc: r0, sp: r1 })
    }
    :swap_stack => {
      @running = @use_resume(r0)
      @resumes[given] = ModelResume { stack: here }
    }
    :end_stack => {
      @running = @use_resume(r0)
      @stacks[here].frames.clear()
    }
    :discard_stack => {
      discarded = @use_resume(r0)
      @stacks[discarded].frames.clear()
    }
  }
}

// Every stack ends, and the program starts on another.
pub fn Model.restart(edit self) {
  for edit stack in @stacks { stack.frames.clear() }
  for _, edit resume in @resumes { resume.is_used = true }
  @clock += 1
  @first_stack = @stacks.size
  @running = @first_stack
  @stacks.push(ModelStack { frames: [bottom(@clock)], pc: 0, sp: @memory.size })
}

fn Model.need_room(self, what: Protected) fails Kind {
  if @count(what) + 1 > @limit { fail :protected_full }
}

fn Model.count(self, what: Protected) -> Int {
  match what {
    :frames => @stacks[@running].frames.size - 1
    :marks => @live_marks().size
    :suspended_stacks => @live_resumes().size
  }
}

pub fn Model.live_marks(self) -> List<(Int, Int)> {
  @marks.filter_map((token, mark) => {
    if mark.stack == @running and @is_live(mark) { (token, mark.handler) } else { none }
  })
}

pub fn Model.live_resumes(self) -> List<(Int, Int)> {
  @resumes.filter_map((token, resume) => {
    if resume.is_used { none } else { (token, @stacks[resume.stack].pc) }
  })
}

pub fn Model.tokens(self) -> List<Int> { @marks.keys() + @resumes.keys() }

// Where a token of either kind leads, on any stack, unless it's dead or was never given out.
pub fn Model.live_target(self, token: Int) -> Int? {
  if @marks.get(token) is some(mark) and @is_live(mark) { return mark.handler }
  @live_resumes().first_where(live => live.0 == token)?.1
}
