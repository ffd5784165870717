// Its members are optional records that have a claim.
import lib/turns { Rota }

type Backend { host: Text, port: Int }
  claim @port > 0

fn main() {
  var rota = Rota<Backend?>.new()
  rota.add(Backend { host: "a", port: 80 }, 5)
  rota.add(none, 2)
  Console.print("{rota.cycle_length()}")
}

// Prints: 7
