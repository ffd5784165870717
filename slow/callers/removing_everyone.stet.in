// Removes all its members, and adds a new list of them.
import lib/turns { Rota }

fn main() {
  var rota = Rota<Text>.new()
  for (name, weight) in [("a", 5), ("b", 3), ("c", 2)] { rota.add(name, weight) }
  Console.print(rota.next() else "nobody")

  for name in rota.member_list() { rota.remove(name) }
  for (name, weight) in [("d", 1), ("c", 2), ("b", 3), ("a", 5)] { rota.add(name, weight) }
  for name in rota.member_list() {
    if rota.status(name) is some(status) { Console.print("{name} has {status.credit}") }
  }

  Console.print(List.filled_by(6, _ => rota.next() else "nobody").join(" "))
}

// Prints: a
// Prints: d has 0
// Prints: c has 0.2
// Prints: b has 0.3
// Prints: a has -0.5
// Prints: b c a b a c
