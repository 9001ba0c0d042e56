// One protected stack. Its fields can only be written here, and nothing here touches memory.

import ./code { Address }

// A call that's in progress.
pub data Frame { callee: Address, return_to: Address }

// The innermost frame is last.
pub type Stack { pub readonly frames: List<Frame> = [] }

pub fn Stack.new() -> Stack { Stack {} }

pub inline fn Stack.enter(edit self, frame: Frame) { @frames.push(frame) }

// Ends the innermost frame.
pub inline fn Stack.leave(edit self) {
  require not @frames.is_empty()

  @frames.pop()
}
