// Remembers the latest calls, returns and uses of tokens, for explaining a violation.

import ./code { Address, Word }

// A computed call counts as a `call`. Direct jumps aren't recorded, since a loop would fill the
// history with them.
pub type Action =
  | call
  | ret
  | jump_computed
  | mark
  | drop_mark
  | unwind
  | new_stack
  | swap_stack
  | end_stack
  | discard_stack

// An Event (see violation.stet) as plain numbers. The token is 0 if the action has none.
pub data Entry { step: Int, stack: Int, action: Action, from: Address, to: Address, token: Word }

// A ring that grows until it reaches its capacity. The entries from `next` on are the older ones.
pub type History { pub readonly capacity: Size, entries: List<Entry> = [], next: Size = 0 }
  claim @next <= @entries.size <= @capacity
  claim @next == @entries.size or @entries.size == @capacity

pub fn History.new(capacity: Size) -> History { History { capacity } }

pub inline fn History.add(edit self, entry: Entry) {
  claim @follows(old self, entry)

  if @next < @entries.size {
    @entries[@next] = entry
    @next += 1
  } else {
    @add_at_end(entry)
  }
}

fn History.add_at_end(edit self, entry: Entry) {
  proved require @next == @entries.size

  if @entries.size < @capacity {
    @entries.push(entry)
    @next = @entries.size
  } else if not @entries.is_empty() {
    @entries[0] = entry
    @next = 1
  }
}

pub fn History.oldest_first(self) -> List<Entry> {
  claim result == @remembered()

  @entries[@next..] + @entries[..@next]
}

// The entries, with the oldest first.
pub spec fn History.remembered(self) -> [Entry] { @entries[@next..] + @entries[..@next] }

// Whether this is the earlier history with one more entry. Only a full one forgets its oldest.
pub spec fn History.follows(self, earlier: History, entry: Entry) -> Bool {
  opaque
  all = earlier.remembered() + [entry]
  @capacity == earlier.capacity and @remembered() == all[max(0, all.size - @capacity)..]
}
