// Uses every call, with members that are numbers.
import lib/turns { Rota }

fn print_turns(edit rota: Rota<Int>, count: Size) {
  Console.print("turns {List.filled_by(count, _ => rota.next() else panic("somebody is active"))}")
}

fn main() {
  var rota = Rota<Int>.new()
  rota.add(1, 5)
  rota.add(2, 3)
  rota.add(3, 2)
  Console.print("preview {rota.preview(10)}")
  print_turns(edit rota, 3)
  rota.suspend(1)
  print_turns(edit rota, 2)

  rota.resume(1)
  rota.set_weight(3, 4)
  rota.remove(2)
  rota.add(4, 1)
  rota = Rota<Int>.restore(rota.save())
  for member in rota.member_list() {
    if rota.status(member) is some(status) { Console.print("{member} has {status.credit}") }
  }

  Console.print("cycle {rota.cycle_length()}")
  Console.print("skipped {rota.skip_cycles(2).values()}")
  print_turns(edit rota, 5)
  rota.rename(3, 7)
  Console.print("members {rota.member_list()}")
}

// Prints: preview [1, 2, 1, 3, 1, 2, 1, 2, 1, 3]
// Prints: turns [1, 2, 1]
// Prints: turns [3, 2]
// Prints: 1 has -0.5
// Prints: 3 has 0.4
// Prints: 4 has 0.1
// Prints: cycle 10
// Prints: skipped [10, 8, 2]
// Prints: turns [3, 1, 3, 1, 3]
// Prints: members [1, 7, 4]
