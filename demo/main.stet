// A program that uses the package. It spreads requests over three backends, while one of them goes
// down, another is given more to do and the third is replaced.
import turns { Rota }

fn send(edit backends: Rota<Text>, requests: Int) {
  var route = List<Text>()
  for _ in 0..requests { route.push(backends.next() else "(nobody is up)") }
  Console.print("  {route.join(" ")}")
}

fn main() {
  var backends = Rota<Text>.new()
  backends.add("oak", 5)
  backends.add("elm", 2)
  backends.add("ash", 1)

  Console.print("A preview of one cycle:")
  Console.print("  {backends.preview(8).join(" ")}")
  Console.print("The first three requests:")
  send(edit backends, 3)

  Console.print("While oak is down:")
  backends.suspend("oak")
  send(edit backends, 6)

  Console.print("With oak back, and ash at weight 5:")
  backends.resume("oak")
  backends.set_weight("ash", 5)
  send(edit backends, 12)

  Console.print("A million cycles later:")
  for name, count in backends.skip_cycles(1_000_000) {
    Console.print("  {name} had {count.with_commas()} more")
  }

  Console.print("With fir in place of elm:")
  backends.remove("elm")
  backends.add("fir", 2)
  if backends.status("fir") is some(fir) {
    Console.print("  fir takes over a credit of {fir.credit.to_fixed(2)}")
  }
}
