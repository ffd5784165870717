// The first program that a user writes.
import turns { Rota }

fn main() {
  var backends = Rota<Text>.new()
  backends.add("a", 5)
  backends.add("b", 2)
  Console.print(backends.preview(7).join(" "))  // Prints: a b a a b a a
  Console.print(backends.next() else "nobody")  // Prints: a
  backends.suspend("a")
  Console.print(backends.next() else "nobody")  // Prints: b
}
