// Places, labels and the names of sites. The program that runs is the one that was built.

import shadowcore { Builder, Machine, Site }
import ./helpers { next_violation, violation_of }

test "a place has to be defined exactly once" {
  var code = Builder.new()
  code.jump("end")
  expect code.finish() fails :undefined_place("end")
  code.place("end")
  expect code.finish().address_of("end") == 1 and code.finish().address_of("other") is none
  code.place("end")
  expect code.finish() fails :duplicate_place("end")
}

type Line = place | instruction

test "an address is named by the nearest place at or before it" (lines: List<Line>) {
  var code = Builder.new(), names = List<Text>(), places = List<(Text, Int)>()
  for line in lines {
    match line {
      :place => {
        name = "place {places.size}"
        code.place(name)
        places.push((name, names.size))
      }
      :instruction => {
        code.halt()
        names.push(match places.last() {
          none => "address {names.size}"
          some((name, at)) if at == names.size => name
          some((name, at)) => "{name}+{names.size - at}"
        })
      }
    }
  }

  program = code.finish()
  for (name, address) in places { expect program.address_of(name) == address }
  for address in -1..=names.size {
    name = names.get(address) else "outside the program"
    expect program.site(address) == Site { address, name }
  }
}

// Each line is a place with that name, or else an instruction.
test "a site's name leads back to it, whatever the places are called" (lines: List<Text?>) {
  var code = Builder.new(), names = Set<Text>(), size = 0
  for line in lines {
    if line is some(name) and not names.has(name) {
      names.add(name)
      code.place(name)
    } else {
      code.halt()
      size += 1
    }
  }

  program = code.finish()
  for address in 0..size {
    name = program.site(address).name
    if program.address_of(name) == address { continue }

    // An offset has to count from a place of the program's own, and not from a word that a program
    // could give to some other place.
    match name.cut_last('+') {
      (place, some(offset)) => {
        expect offset.to_int() is some(count) and program.address_of(place) == address - count
      }
      (_, none) => expect name.ends_with(" {address}")
    }
  }
}

test "code before a place called start isn't named as if it came after it" {
  var code = Builder.new()
  code.call("start")
  code.halt()
  code.place("start")
  code.set(:r0, 3)
  code.store(:r0, :sp)
  code.ret()
  violation = violation_of(code)
  expect violation.actual == :code(Site { address: 3, name: "start+1" })
  expect violation.expected == :code(Site { address: 1, name: "address 1" })
}

test "each of a thousand labels matches only its own landing" {
  var code = Builder.new()
  code.jump_computed(:r0, "label 700")
  for number in 1..=1000 { code.landing("label {number}") }
  fresh = Machine.new(code.finish(), memory_words: 0)
  for target in 1..=1000 {
    var machine = copy fresh
    machine.set_register(:r0, target)
    if target == 700 {
      expect machine.run(1) == :out_of_steps and machine.pc == target
    } else {
      violation = next_violation(edit machine)
      expect violation.step == 0 and violation.expected == :landing("label 700")
      expect violation.actual is :landing(_, found) and found == "label {target}"
    }
  }
}

test "an unwind throws when its token is in r12" {
  var code = Builder.new()
  code.place("main")
  code.mark(:r12, "catch")
  code.unwind(:r12)
  code.halt()
  code.place("catch")
  code.set(:r0, 2)
  code.output(:r0)
  code.halt()
  var machine = Machine.new(code.finish())
  expect machine.run(100) == :halted and machine.steps == 4 and machine.output == [2]
}

test "a stack is discarded without running when its token is in r9" {
  var code = Builder.new()
  code.place("main")
  code.set_address(:r0, "task")
  code.set(:r3, 1000)
  code.new_stack(:r9, entry: :r0, label: "co", sp: :r3)
  code.discard_stack(:r9)
  code.halt()
  code.place("task")
  code.landing("co")
  code.output(:r3)
  code.halt()
  var machine = Machine.new(code.finish())
  expect machine.run(100) == :halted and machine.steps == 4 and machine.output == []
}

test "a store keeps an offset of 4096" {
  var code = Builder.new()
  code.set(:r0, 7)
  code.store(:r0, :r1, 4096)
  code.load(:r2, :r1, 4096)
  code.output(:r2)
  code.load(:r2, :r1, 0)
  code.output(:r2)
  code.halt()
  var machine = Machine.new(code.finish())
  expect machine.run(100) == :halted and machine.steps == 6 and machine.output == [7, 0]
}

test "a call is still a call after two million instructions" {
  var code = Builder.new()
  code.jump("main")
  for _ in 0..2_000_000 { code.halt() }
  code.place("main")
  code.call("f")
  code.halt()
  code.place("f")
  code.ret()
  var machine = Machine.new(code.finish())
  expect machine.run(100) == :halted and machine.steps == 3 and machine.output == []
}
