// A job that hands out ten turns and exits. Each run carries on from the one before.
import io
import turns { Rota }

fn restore_or_start() -> Rota<Text> {
  saved = io.read("rota.json") catch e {
    if e.reason is not :missing { fail e }
    var fresh = Rota<Text>.new()
    fresh.add("a", 90)
    fresh.add("b", 9)
    fresh.add("c", 1)
    return fresh
  }

  // A save that's refused stops the job, so that it isn't overwritten before it can be mended.
  Rota<Text>.restore(saved)
}

fn main() {
  var rota = restore_or_start()
  for _ in 0..10 { Console.print(rota.next() else "nobody") }
  io.save("rota.json", rota.save())
}
