fn any_stack() -> Suspended { Suspended { stack: Stack.new(1), pc: 0, sp: 0 } }

test "a steady turnover of stacks needs only one slot" {
  var parking = Parking.new()
  for _ in 0..1000 { expect parking.redeem(parking.park(any_stack())) is not none }
  expect parking.slots.size == 1
}

// It takes 16 million swaps to get this far, so the test starts just short of that.
test "a slot is retired before its generation can wrap around" {
  var parking = Parking { slots: [Slot { generation: retired - 1, suspended: none }], vacant: [0] }
  last = parking.park(any_stack())
  expect parking.redeem(last) is not none
  next = parking.park(any_stack())
  expect tokens.slot_and_generation(next) == (1, 0)
  expect parking.is_spent(last) and parking.is_spent(tokens.for_resuming(0, 0))
  expect parking.redeem(last) is none and parking.redeem(last + 1) is none
  expect parking.redeem(tokens.for_resuming(0, retired)) is none
}
