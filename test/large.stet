// Saves and restores 100,000 members, half of them replacing others, and 50,000 removed ones.
import turns { Rota }

fn main() -> u8 {
  var rota = Rota<Text>.new()
  for id in 0..150_000 { rota.add("backend-{id}", 1_000_000_007 * (1 + id % 1000)) }
  for _ in 0..10 { _ = rota.next() }
  for id in reverse 50_000..150_000 { rota.remove("backend-{id}") }
  for id in 0..50_000 { rota.add("newcomer-{id}", id) }

  start = Clock.monotonic()
  saved = rota.save()
  restored = Rota<Text>.restore(saved)
  took = Clock.monotonic() - start
  Console.print("{saved.size.with_commas()} bytes were saved and restored in {took}")

  is_same = restored.save() == saved and restored.preview(10) == rota.preview(10)

  // It should take a second at most. This leaves room for a busy machine, but not for a search
  // through the members for each one.
  if is_same and took <= 3s { 0 } else { 1 }
}
