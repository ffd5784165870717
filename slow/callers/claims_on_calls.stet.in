// Its claims are about what the calls do, so its release has to prove the package's claims again for
// each kind of member.
must only panic explicitly

import lib/turns { Rota }

type Backend { host: Text, port: Int }
  claim @port > 0

fn join<Member: Key + Copy + Owned>(edit rota: Rota<Member>, member: Member) {
  claim if succeeds { rota.status(member) is some(status) and status.weight == 5 }
  claim if succeeds { rota.member_list().size == (old rota).member_list().size + 1 }

  rota.add(member, 5)
}

fn coming<Member: Key + Copy + Owned>(rota: Rota<Member>) -> List<Member> {
  claim rota.cycle_length() == 0 or result.size == 7

  rota.preview(7)
}

fn pick_another<Member: Key + Copy + Owned>(edit rota: Rota<Member>, member: Member) -> Member? {
  claim if succeeds { result != some(member) }

  rota.suspend(member)
  rota.next()
}

fn leave<Member: Key + Copy + Owned>(edit rota: Rota<Member>, member: Member) {
  claim if succeeds { rota.member_list().size == (old rota).member_list().size - 1 }
  claim every other: Member {
    other == member or (rota.status(other) is none) == ((old rota).status(other) is none)
  }

  rota.remove(member)
}

fn try_with<Member: Key + Copy + Owned>(first: Member, second: Member) {
  var rota = Rota<Member>.new()
  join(edit rota, first)
  join(edit rota, second)
  is_right = coming(rota).count(member => member == first) == 4
    and pick_another(edit rota, first) == some(second)
  leave(edit rota, first)
  Console.print("{is_right} {rota.cycle_length()}")
}

fn main() {
  backend = Backend { host: "a", port: 80 }
  other = Backend { host: "b", port: 81 }
  try_with<Int>(1, 2)
  try_with<Backend?>(backend, none)
  try_with<[Backend; 2]>([backend, other], [other, backend])
  try_with<[Text; 2]>(["a", "b"], ["c", "d"])
}

// Prints: true 5
// Prints: true 5
// Prints: true 5
// Prints: true 5
