// Its only claim is on a record that has nothing to do with its members.
import lib/turns { Rota }

type Limit { n: Int }
  claim @n > 0

fn main() {
  limit = Limit { n: 7 }
  var rota = Rota<[Text; 2]>.new()
  rota.add(["a", "b"], 5)
  rota.add(["c", "d"], 2)
  Console.print(rota.preview(limit.n).map(pair => pair.join("")).join(" "))
}

// Prints: ab cd ab ab cd ab ab
