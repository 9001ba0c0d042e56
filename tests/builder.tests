import shadowcore { Builder, Machine, Site }
import ./helpers { next_violation }

type Line = place | instruction

test "an address is named by the nearest place at or before it" (lines: List<Line>) {
  var code = Builder.new(), names = List<Text>(), places = List<(Text, Int)>()
  for line in lines {
    match line {
      :place => {
        name = "place {places.size}"
        code.place(name)
        places.push((name, names.size))
      }
      :instruction => {
        code.halt()
        names.push(match places.last() {
          none => "start+{names.size}"
          some((name, at)) if at == names.size => name
          some((name, at)) => "{name}+{names.size - at}"
        })
      }
    }
  }

  program = code.finish()
  for (name, address) in places { expect program.address_of(name) == address }
  for address in -1..=names.size {
    name = names.get(address) else "outside the program"
    expect program.site(address) == Site { address, name }
  }
}

test "each of a thousand labels matches only its own landing" {
  var code = Builder.new()
  code.jump_computed(:r0, "label 700")
  for number in 1..=1000 { code.landing("label {number}") }
  fresh = Machine.new(code.finish(), memory_words: 0)
  for target in 1..=1000 {
    var machine = copy fresh
    machine.set_register(:r0, target)
    if target == 700 {
      expect machine.run(1) == :out_of_steps and machine.pc == target
    } else {
      violation = next_violation(edit machine)
      expect violation.step == 0 and violation.expected == :landing("label 700")
      expect violation.actual is :landing(_, found) and found == "label {target}"
    }
  }
}
