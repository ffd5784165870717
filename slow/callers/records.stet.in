// Its members are its own records, which have no JSON form.
import lib/turns { Rota }

data Backend { host: Text, port: u16 }

fn main() {
  var rota = Rota<Backend>.new()
  rota.add(Backend { host: "a", port: 80 }, 5)
  rota.add(Backend { host: "a", port: 81 }, 2)
  Console.print("{List.filled_by(7, _ => rota.next()?.port else panic("somebody is active"))}")
}

// Prints: [80, 81, 80, 80, 81, 80, 80]
