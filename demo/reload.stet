// Reloads a rota's members from a new list, as a program would when its settings change.
import turns { Rota }

fn reload(edit rota: Rota<Text>, list: [(Text, Int)]) {
  for member in rota.member_list() { rota.remove(member) }
  for (member, weight) in list { rota.add(member, weight) }
}

fn main() {
  var backends = Rota<Text>.new()
  reload(edit backends, [("a", 1), ("b", 1)])
  backends.suspend("b")
  reload(edit backends, [("b", 3), ("a", 1)])
  Console.print(backends.preview(4).join(" "))  // a a a a
  backends.resume("b")
  Console.print(backends.preview(4).join(" "))  // b a b b
}
