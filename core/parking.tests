fn any_stack() -> Suspended { Suspended { stack: Stack.new(1), pc: 0, sp: 0 } }

test "a steady turnover of stacks needs only one slot" {
  var parking = Parking.new()
  for _ in 0..1000 { expect parking.redeem(parking.park(any_stack())) is not none }
  expect parking.slots.size == 1
}

// It takes 16 million swaps to get this far, so the test starts just short of that.
test "a slot is retired before its generation can wrap around" {
  var parking = Parking { slots: [Slot { generation: retired - 1, suspended: none }], vacant: [0] }
  last = parking.park(any_stack())
  expect parking.redeem(last) is not none
  next = parking.park(any_stack())
  expect tokens.slot_and_generation(next) == (1, 0)
  expect parking.is_spent(last) and parking.is_spent(tokens.for_resuming(0, 0))
  expect parking.redeem(last) is none and parking.redeem(last + 1) is none
  expect parking.redeem(tokens.for_resuming(0, retired)) is none
}

test "a slot gives out 2^24 - 1 tokens before another is needed" {
  set_time_limit(120s)
  var parking = Parking.new(), given = 0
  while parking.slots.size < 2 {
    _ = parking.redeem(parking.park(any_stack()))
    given += 1
  }

  expect given == 1 << 24
}

test "the last token of the last slot is a word like any other" {
  last = tokens.for_resuming((1 << 30) - 1, retired - 1)
  expect tokens.slot_and_generation(last) == ((1 << 30) - 1, retired - 1)
  expect last.checked_add(255) is some(near) and tokens.slot_and_generation(near) is none
}
