// Its members are fixed arrays of records that have a claim.
import lib/turns { Rota }

type Backend { host: Text, port: Int }
  claim @port > 0

fn main() {
  var rota = Rota<[Backend; 2]>.new()
  rota.add([Backend { host: "a", port: 80 }, Backend { host: "b", port: 81 }], 5)
  rota.add([Backend { host: "c", port: 90 }, Backend { host: "d", port: 91 }], 2)
  Console.print("{rota.preview(7).map(pair => pair[0].port)}")
}

// Prints: [80, 90, 80, 80, 90, 80, 80]
