// Carries on after calls that have nobody to pick, or are refused.
import lib/turns { Rota }

fn main() {
  var rota = Rota<Text>.new()
  Console.print(rota.next() else "nobody")
  Console.print("{rota.preview(3)}")
  rota.suspend("a") catch e { Console.print(e.name) }
  rota.add("a", 1)
  rota.add("a", 1) catch e { Console.print(e.name) }
  _ = Rota<Text>.restore(`{`) catch e { Console.print(e.name) }
  _ = Rota<Text>.restore(`{"version":2}`) catch e { Console.print(e.name) }
}

// Prints: nobody
// Prints: []
// Prints: unknown_member
// Prints: duplicate_member
// Prints: not_a_save
// Prints: unknown_version
