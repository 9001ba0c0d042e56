// One protected stack. Its fields can only be written here, and nothing here touches memory.

import ./code { Address, Word }

// A call that's in progress.
pub data Frame { callee: Address, return_to: Address }

// A point to unwind to. It belongs to the frame that was innermost when there were `depth` frames,
// and a depth of 0 stands for the code at the bottom of the stack, which nothing called.
pub data Mark { token: Word, depth: Size, handler: Address, sp: Word }

// The innermost frame and the newest mark are last. A mark is removed as its frame ends, so that it
// can't be mistaken for a mark of a later frame at the same depth.
pub type Stack {
  pub readonly number: Int,
  pub readonly frames: List<Frame> = [],
  pub readonly marks: List<Mark> = [],
}

pub fn Stack.new(number: Int) -> Stack { Stack { number } }

pub inline fn Stack.enter(edit self, frame: Frame) { @frames.push(frame) }

// Ends the innermost frame, and its marks with it.
pub inline fn Stack.leave(edit self) {
  require not @frames.is_empty()

  @frames.pop()
  while @marks.last() is some(mark) and mark.depth > @frames.size { @marks.pop() }
}

// Marks the innermost frame.
pub inline fn Stack.mark(edit self, token: Word, handler: Address, sp: Word) {
  @marks.push(Mark { token, depth: @frames.size, handler, sp })
}

// Removes the mark with this token and all that were made after it, and returns that mark. The
// search passes only marks that are then removed, so it takes amortized constant time.
pub inline fn Stack.drop_mark(edit self, token: Word) -> Mark? {
  position = try @marks.find_last_where(mark => mark.token == token)
  mark = @marks[position]
  @marks.truncate(position)
  mark
}

// Drops a mark, and ends every frame that was entered after it was made.
pub inline fn Stack.unwind(edit self, token: Word) -> Mark? {
  mark = try @drop_mark(token)
  @frames.truncate(mark.depth)
  mark
}
