// Reloads a rota's members from a new list, as a program would when its settings change.
import turns { Rota }

fn reload(edit rota: Rota<Text>, list: [(Text, Int)]) {
  // A bad list is refused here, before anything has changed.
  var wanted = Rota<Text>.new()
  for (member, weight) in list { wanted.add(member, weight) }

  // Weights go down before any go up, so that they never add up to too much on the way.
  for member in rota.member_list() {
    if wanted.status(member) is some(new) {
      if rota.status(member) is some(now) and new.weight < now.weight {
        rota.set_weight(member, new.weight)
      }
    } else {
      rota.remove(member)
    }
  }

  for (member, weight) in list {
    if rota.status(member) is none {
      rota.add(member, weight)
    } else {
      rota.set_weight(member, weight)
    }
  }
}

fn main() {
  var backends = Rota<Text>.new()
  reload(edit backends, [("a", 1), ("b", 1)])
  backends.suspend("b")
  reload(edit backends, [("b", 3), ("a", 1)])
  Console.print(backends.preview(4).join(" "))  // Prints: a a a a
  backends.resume("b")
  Console.print(backends.preview(4).join(" "))  // Prints: b a b b
}
