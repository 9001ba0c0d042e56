// One protected stack. Its fields can only be written here, and nothing here touches memory.

import ./code { Address, Word }

// A call that's in progress.
pub data Frame { callee: Address, return_to: Address }

// A point to unwind to. It belongs to the frame that was innermost when there were `depth` frames,
// and a depth of 0 stands for the code at the bottom of the stack, which nothing called.
pub data Mark {
  token: Word,
  depth: Size,
  handler: Address,
  sp: Word,
  // The frames that were live when the mark was made.
  frames_then: ProofOnly<List<Frame>>,
}

// The innermost frame and the newest mark are last. A mark is removed as its frame ends, so that it
// can't be mistaken for a mark of a later frame at the same depth.
pub type Stack {
  pub readonly number: Int,
  pub readonly frames: List<Frame> = [],
  pub readonly marks: List<Mark> = [],
  // The most frames and marks that it has held at once since it was last trimmed. So it falls
  // just when the stack is trimmed.
  pub readonly peak: Int = 0,
}
  // For as long as a mark exists, so does every frame that was live when it was made.
  claim every mark in @marks {
    mark.depth <= @frames.size and @frames[..mark.depth] == mark.frames_then
  }
  claim are_in_order(@marks)
  // A newer mark never belongs to an outer frame.
  claim every j in 0..@marks.size {
    every i in 0..j { @marks[i].depth <= @marks[j].depth }
  }

pub fn Stack.new(number: Int) -> Stack { Stack { number } }

pub inline fn Stack.enter(edit self, frame: Frame) {
  @frames.push(frame)
  @peak = max(@peak, @held())
}

// Ends the innermost frame, and its marks with it.
pub inline fn Stack.leave(edit self) {
  require not @frames.is_empty()

  claim @frames == (old @frames)[..old @frames.size - 1]

  // The marks of the other frames are all kept.
  claim @marks.size <= old @marks.size and identical(@marks[..], (old @marks)[..@marks.size])
  claim every i in @marks.size..old @marks.size { (old @marks)[i].depth == old @frames.size }

  @frames.pop()
  while @marks.last() is some(mark) and mark.depth > @frames.size { @marks.pop() }
}

// Marks the innermost frame.
pub inline fn Stack.mark(edit self, token: Word, handler: Address, sp: Word) {
  proved require every mark in @marks { mark.token < token }

  @marks.push(Mark { token, depth: @frames.size, handler, sp, frames_then: proof_only(@frames) })
  @peak = max(@peak, @held())
}

// Removes the mark with this token and all that were made after it, and returns that mark. The
// search passes only marks that are then removed, so it takes amortized constant time.
pub inline fn Stack.drop_mark(edit self, token: Word) -> Mark? {
  claim (result is not none) == (old self).has_mark(token)
  claim if result is some(mark) {
    mark.token == token
      and @marks.size < old @marks.size
      and identical(mark, (old @marks)[@marks.size])
  }

  claim @frames == old @frames
  claim not @has_mark(token)

  position = try @marks.find_last_where(mark => mark.token == token)
  mark = @marks[position]
  @marks.truncate(position)
  mark
}

// Drops a mark, and ends every frame that was entered after it was made.
pub inline fn Stack.unwind(edit self, token: Word) -> Mark? {
  claim (result is not none) == (old self).has_mark(token)
  claim if result is some(mark) { @frames == mark.frames_then } else { identical(self, old self) }
  claim @frames.is_prefix_of(old @frames)
  claim not @has_mark(token)

  mark = try @drop_mark(token)
  @frames.truncate(mark.depth)
  mark
}

// Trimming copies the lists, so it waits until more has ended than is left to copy. A little room
// is always kept, so that a few calls between yields don't allocate.
pub inline fn Stack.trim_if_worthwhile(edit self) {
  if @peak > 2 * @held() + 16 { @trim() }
}

// Gives back the memory of the frames and marks that have ended.
fn Stack.trim(edit self) {
  claim @holds_same_as(old self)

  @frames.shrink_to_fit()
  @marks.shrink_to_fit()
  @peak = @held()
}

inline fn Stack.held(self) -> Int { @frames.size + @marks.size }

// Returns the address of a mark's handler, if that mark is on this stack.
pub fn Stack.handler_of(self, token: Word) -> Address? {
  claim (result is not none) == @has_mark(token)
  claim if result is some(handler) { @has_handler(token, handler) }

  @marks.first_where(mark => mark.token == token)?.handler
}

// Returns the marks of the innermost frame, with the oldest first.
pub fn Stack.innermost_marks(self) -> List<Mark> {
  claim every token: Word { has_token(result, token) == @has_innermost_mark(token) }
  claim are_in_order(result)

  last_outer = @marks.find_last_where(mark => mark.depth < @frames.size) else -1
  copy @marks[last_outer + 1..]
}

// Returns the marks that are newer than the one with this token, with the oldest first.
pub fn Stack.marks_after(self, token: Word) -> List<Mark> {
  claim every other: Word {
    has_token(result, other) == (@has_mark(other) and other > token)
  }

  claim are_in_order(result)

  last_older = @marks.find_last_where(mark => mark.token <= token) else -1
  copy @marks[last_older + 1..]
}

// Whether the two stacks are the same, apart from their spare room.
pub spec fn Stack.holds_same_as(self, other: Stack) -> Bool {
  identical((@number, @frames, @marks), (other.number, other.frames, other.marks))
}

pub spec fn Stack.has_mark(self, token: Word) -> Bool { has_token(@marks, token) }

pub spec fn Stack.has_handler(self, token: Word, handler: Int) -> Bool {
  any mark in @marks { mark.token == token and mark.handler == handler }
}

pub spec fn Stack.has_innermost_mark(self, token: Word) -> Bool {
  any mark in @marks { mark.token == token and mark.depth == @frames.size }
}

pub spec fn has_token(marks: [Mark], token: Word) -> Bool {
  any mark in marks { mark.token == token }
}

// Whether the oldest is first. A newer mark has a larger token.
pub spec fn are_in_order(marks: [Mark]) -> Bool {
  every j in 0..marks.size {
    every i in 0..j { marks[i].token < marks[j].token }
  }
}
