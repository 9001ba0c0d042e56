fn any_stack() -> Suspended { Suspended { stack: Stack.new(1), pc: 0, sp: 0 } }

test "a steady turnover of stacks needs only one slot" {
  var parking = Parking.new()
  for _ in 0..1000 { expect parking.redeem(parking.park(any_stack())) is not none }
  expect parking.slots.size == 1
}

// It takes 16 million swaps to get this far, so the test starts just short of that.
test "a slot is retired before its generation can wrap around" {
  var parking = Parking {
    slots: [Slot { generation: retired - 1, suspended: none }],
    reached: 1,
    vacant: [0],
  }

  last = parking.park(any_stack())
  expect parking.redeem(last) is not none
  next = parking.park(any_stack())
  expect tokens.slot_and_generation(next) == (1, 0)
  expect parking.look_up(last) == :spent and parking.look_up(tokens.for_resuming(0, 0)) == :spent
  expect parking.redeem(last) is none and parking.redeem(last + 1) is none
  expect parking.redeem(tokens.for_resuming(0, retired)) is none
}

test "a slot gives out 2^24 - 1 tokens before another is needed" {
  set_time_limit(120s)
  var parking = Parking.new(), given = 0
  while parking.slots.size < 2 {
    _ = parking.redeem(parking.park(any_stack()))
    given += 1
  }

  expect given == 1 << 24
}

test "the last token of the last slot is a word like any other" {
  last = tokens.for_resuming((1 << 30) - 1, retired - 1)
  expect tokens.slot_and_generation(last) == ((1 << 30) - 1, retired - 1)
  expect last.checked_add(255) is some(near) and tokens.slot_and_generation(near) is none
}

test "clearing spends just the live tokens, and starts again from the first slot" {
  var parking = Parking.new()
  before = List.filled_by(3, _ => parking.park(any_stack()))
  expect parking.redeem(before[each(0..3)]) is not none
  for _ in 0..each(1, 2) { parking.clear() }
  expect parking.waiting().is_empty()
  after = List.filled_by(4, _ => parking.park(any_stack()))
  expect after.filter_map(tokens.slot_and_generation) == [(0, 1), (1, 1), (2, 1), (3, 0)]
  for token in before {
    expect parking.look_up(token) == :spent and parking.redeem(token) is none
  }
}

test "clearing can retire a slot, which is then passed over" {
  var parking = Parking { slots: [Slot { generation: retired - 1, suspended: none }] }
  last = parking.park(any_stack())
  for generation in 0..3 {
    parking.clear()
    expect tokens.slot_and_generation(parking.park(any_stack())) == (1, generation)
    expect parking.look_up(last) == :spent and parking.redeem(last) is none
  }
}
