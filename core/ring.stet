// The latest few of some entries. The history and the dead tokens are each kept in one.

// It grows until it reaches its capacity. The entries from `next` on are the older ones, and the
// newest is just before them.
pub type Ring<T: Plain + Equal> {
  pub readonly capacity: Size,
  pub readonly entries: List<T> = [],
  pub readonly next: Size = 0,
}
  claim @next <= @entries.size <= @capacity
  claim @next == @entries.size or @entries.size == @capacity
  claim @next > 0 or @entries.is_empty()

pub fn Ring.new(capacity: Size) -> Ring<T> { Ring { capacity } }

// Adds an entry, in place of the oldest if there's no more room.
pub inline fn Ring.add(edit self, entry: T) {
  claim @follows(old self, entry)

  if @next < @entries.size {
    @entries[@next] = entry
    @next += 1
  } else {
    @add_at_end(entry)
  }
}

// Grows the ring, or begins another lap if it's full.
inline fn Ring.add_at_end(edit self, entry: T) {
  proved require @next == @entries.size

  if @entries.size < @capacity {
    @entries.push(entry)
    @next = @entries.size
  } else if not @entries.is_empty() {
    @entries[0] = entry
    @next = 1
  }
}

pub fn Ring.oldest_first(self) -> List<T> {
  claim result == @remembered()

  @entries[@next..] + @entries[..@next]
}

// The entries, with the oldest first.
pub spec fn Ring.remembered(self) -> [T] { @entries[@next..] + @entries[..@next] }

// Whether this is the earlier ring with one more entry. Only a full one forgets its oldest.
pub spec fn Ring.follows(self, earlier: Ring<T>, entry: T) -> Bool {
  opaque
  all = earlier.remembered() + [entry]
  @capacity == earlier.capacity and @remembered() == all[max(0, all.size - @capacity)..]
}
