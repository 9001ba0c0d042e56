// The stacks that aren't running. Each waits in a slot, and its token names the slot and the slot's
// generation. Taking a stack out moves the generation on, which spends every copy of the token.

import ./code { Address, Word }
import ./stack { Stack }
import ./token as tokens { Generation, SlotIndex }

// A slot that reaches this generation is never filled again, since starting over at 0 would revive
// its old tokens. So each slot gives out 2^24 - 1 tokens, and all of them almost 2^54.
const retired: Generation = tokens.generations - 1

// Where a stack carries on is kept here with it, out of the program's reach.
pub data Suspended { stack: Stack, pc: Address, sp: Word }

type Slot { generation: Generation, suspended: Suspended? }

// What a word is, as a token for one of these stacks.
pub type Standing = waiting(SlotIndex) | spent | never_given

pub type Parking {
  slots: List<Slot> = [],
  // Only this many slots have been needed since the last `clear`. The rest are empty, and are kept
  // for their generations.
  reached: Size = 0,
  vacant: List<SlotIndex> = [],
  // How many stacks are here.
  pub readonly size: Size = 0,
}
  claim @size == @stack_count()
  claim @reached <= @slots.size <= tokens.max_slots
  claim every index in @reached..@slots.size { @slots[index].suspended is none }
  claim every slot in @slots { slot.generation < retired or slot.suspended is none }
  claim every index in @vacant {
    index < @reached and @slots[index].suspended is none and @slots[index].generation < retired
  }
  claim every j in 0..@vacant.size {
    every i in 0..j { @vacant[i] != @vacant[j] }
  }
  // A token that's spent stays spent.
  claim every method {
    every token: Word {
      if (old self).is_spent(token) { @is_spent(token) }
    }
  }

pub fn Parking.new() -> Parking { Parking {} }

// Keeps a stack, and returns a token that has never been given out before.
pub inline fn Parking.park(edit self, take suspended: Suspended) -> Word {
  claim (old self).stack_for(result) is none and not (old self).is_spent(result)
  claim identical(@stack_for(result), some(old suspended))
  claim every other: Word {
    other == result or identical(@stack_for(other), (old self).stack_for(other))
  }

  claim every token: Word { @is_spent(token) == (old self).is_spent(token) }

  index = @vacant.pop() else { @reach_slot() }
  edit slot = @slots[index]
  slot.suspended = suspended
  @size += 1
  tokens.for_resuming(index, slot.generation)
}

fn Parking.reach_slot(edit self) -> SlotIndex {
  for index in @reached..@slots.size {
    @reached = index + 1
    if @slots[index].generation < retired { return index }
  }

  @add_slot()
}

fn Parking.add_slot(edit self) -> SlotIndex {
  // That many slots take about 100 GB, so this is treated like running out of memory.
  index = SlotIndex.of(@slots.size) else panic("a machine has only 2^30 slots for stacks")
  @slots.push(Slot { generation: 0, suspended: none })
  @reached = @slots.size
  index
}

// All of the running code looks a token up through this.
pub inline fn Parking.look_up(self, token: Word) -> Standing {
  claim (result is :spent) == @is_spent(token)
  claim (result is :waiting(_)) == (@stack_for(token) is not none)

  (index, generation) = tokens.slot_and_generation(token) else return :never_given
  slot = @slots.get(index) else return :never_given
  if generation == slot.generation and slot.suspended is not none { return :waiting(index) }
  if generation < slot.generation { :spent } else { :never_given }
}

// Returns the stack that's waiting for a token, and leaves it here.
pub inline fn Parking.find(self, token: Word) -> read Suspended? {
  claim identical(result, @stack_for(token))

  :waiting(index) = @look_up(token) else return none
  @slots[index].suspended
}

// Spends a token and returns its stack, or returns none if no stack is waiting for that token.
pub inline fn Parking.redeem(edit self, token: Word) -> Suspended? {
  claim identical(result, (old self).stack_for(token))
  claim if result is none { identical(self, old self) } else { @is_spent(token) }
  claim if (old self).is_spent(token) { result is none }
  claim every other: Word {
    other == token or identical(@stack_for(other), (old self).stack_for(other))
  }

  claim every other: Word {
    other == token or @is_spent(other) == (old self).is_spent(other)
  }

  :waiting(index) = @look_up(token) else return none
  edit slot = @slots[index]
  suspended = slot.suspended.take()
  slot.generation += 1
  if slot.generation < retired { @vacant.push(index) }
  @size -= 1
  suspended
}

// Ends every stack, and spends its token. The slots are then filled from the first again, so that
// the next `clear` or search only goes through those that have been needed since.
pub fn Parking.clear(edit self) {
  claim every token: Word { @stack_for(token) is none }
  claim every token: Word {
    @is_spent(token) == ((old self).is_spent(token) or (old self).stack_for(token) is not none)
  }

  for index in 0..@reached {
    edit slot = @slots[index]
    if slot.suspended.take() is not none { slot.generation += 1 }
  }

  @vacant.clear()
  @reached = 0
  @size = 0
}

// Returns each token that can be redeemed, and the address where its stack carries on.
pub fn Parking.waiting(self) -> List<(Word, Address)> {
  claim every (token, pc) in result { @stack_for(token)?.pc == pc }
  claim every token: Word {
    if @stack_for(token) is not none { result.any(each => each.0 == token) }
  }

  var waiting = List<(Word, Address)>()
  for index, slot in @slots[..@reached] {
    // Every stack in an earlier slot has been listed.
    invariant every token: Word {
      if @stack_for(token) is not none
          and tokens.slot_and_generation(token) is some((at, _))
          and at < index {
        waiting.any(each => each.0 == token)
      }
    }

    if slot.suspended is some(suspended) {
      waiting.push((tokens.for_resuming(index, slot.generation), suspended.pc))
    }
  }

  waiting
}

// Returns the address of a mark's handler, if that mark is on one of these stacks.
pub fn Parking.handler_of(self, mark_token: Word) -> Address? {
  claim (result is not none) == @has_mark(mark_token)
  claim if result is some(handler) { @has_handler(mark_token, handler) }

  for index, slot in @slots[..@reached] {
    suspended = slot.suspended else continue
    prove identical(@stack_for(tokens.for_resuming(index, slot.generation)), some(suspended))
    if suspended.stack.handler_of(mark_token) is some(handler) { return handler }
  }

  none
}

// The stack that a token would resume.
pub spec fn Parking.stack_for(self, token: Word) -> Suspended? {
  (index, generation) = try tokens.slot_and_generation(token)
  slot = try @slots.get(index)
  if slot.generation == generation { slot.suspended } else { none }
}

// Whether this token was given out, and its slot has since moved on to a later generation.
pub spec fn Parking.is_spent(self, token: Word) -> Bool {
  claim if result { @stack_for(token) is none }

  (index, generation) = tokens.slot_and_generation(token) else return false
  @slots.get(index) is some(slot) and generation < slot.generation
}

pub spec fn Parking.stack_count(self) -> Int {
  opaque
  @slots.count(slot => slot.suspended is not none)
}

// Whether one of these stacks has a mark with this token.
pub spec fn Parking.has_mark(self, mark_token: Word) -> Bool {
  any token: Word {
    @stack_for(token) is some(suspended) and suspended.stack.has_mark(mark_token)
  }
}

pub spec fn Parking.has_handler(self, mark_token: Word, handler: Int) -> Bool {
  any token: Word {
    @stack_for(token) is some(suspended) and suspended.stack.has_handler(mark_token, handler)
  }
}
