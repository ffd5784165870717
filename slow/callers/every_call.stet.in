// Makes every call with each kind of member, and prints the kinds that aren't answered as Ints are.
// It's released both with its claims and without them, so each has to be on one line.
import json { Json }
import lib/turns { Rota }

data Backend { host: Text, port: u16? }
type Shift = day | night | on_call(Int)
type Team = person(Text) | group(List<Team>)
type UserId = distinct Text
type Port = Int where 1 <= it <= 65_535

type Address { host: Text, port: Int }
  claim @port > 0

// Its fields are private, and the code that writes and reads it has guards of its own.
type Seat { index: Int }

Seat is StandIn {
  fn stand_in(self) -> Int { @index + 1 }
  fn from_stand_in(take number: Int) -> Seat? { Seat { index: number - 1 } }
}

Address is Json
Backend is Json
Shift is Json
Seat is Json

// Returns a rota of these members that has been through each kind of change.
fn changed<Member: Key + Copy + Owned>(members: [Member]) -> Rota<Member> {
  var rota = Rota<Member>.new()
  for at, member in members { rota.add(member, 1 + at) }
  for at, member in members {
    rota.suspend(member)
    _ = rota.next()
    rota.resume(member)
    rota.remove(member)
    rota.add(member, 1)
    rota.set_weight(member, 5 - at)
  }

  rota
}

// Returns a rota whose one member has gone by each of these names in turn.
fn renamed<Member: Key + Copy + Owned>(members: [Member]) -> Rota<Member> {
  var rota = Rota<Member>.new()
  for member in members {
    if rota.next() is some(name) { rota.rename(name, member) } else { rota.add(member, 1) }
  }

  rota
}

// Returns all that a rota says, with each member given by its position in `members`.
fn answers<Member: Key + Copy + Owned>(take rota: Rota<Member>, members: [Member]) -> Text {
  claim if succeeds { result.size > 0 }

  order = rota.member_list().filter_map(member => members.find(member))
  statuses = members.filter_map(member => rota.status(member))
  coming = rota.preview(9).filter_map(member => members.find(member))
  skipped = rota.skip_cycles(2).values()
  turns = coming.filter_map(_ => members.find(try rota.next()))
  "{order} {statuses} {rota.cycle_length()} {coming} {skipped} {turns}"
}

fn compare<Member: Key + Copy + Owned>(kind: Str, rota: Rota<Member>, members: [Member]) {
  numbers = List.filled_by(members.size, at => at)
  if answers(rota, members) != answers(changed(numbers), numbers) { Console.print(kind) }
  if answers(renamed(members), members) != answers(renamed(numbers), numbers) {
    Console.print(kind)
  }
}

fn try_unsaved<Member: Key + Copy + Owned>(kind: Str, members: [Member]) {
  compare(kind, changed(members), members)
}

fn try_saved<Member: Key + Copy + Owned + Json>(kind: Str, members: [Member]) {
  compare(kind, Rota<Member>.restore(changed(members).save()), members)
}

fn main() {
  try_saved<Int>("numbers", [-1, 0, Int.max_value()])
  try_saved<Text>("names", ["a", "b", ""])
  try_saved<Port>("ranged numbers", [80, 443])
  try_saved<UserId>("distinct names", [UserId("a"), UserId("b")])
  try_saved<Int?>("optionals", [none, 0, 1])
  try_saved<(Text, Bool)>("tuples", [("a", true), ("a", false)])
  try_saved<List<Text>>("lists", [[], ["a"], ["a", "b"]])
  try_saved<[u8; 4]>("arrays", [[10, 0, 0, 1], [10, 0, 0, 2]])
  try_saved<Shift>("variants", [:day, :night, :on_call(1)])
  try_saved<Seat>("stand-ins", [Seat { index: 0 }, Seat { index: 1 }])
  try_saved<Backend>("records", [
    Backend { host: "a", port: none },
    Backend { host: "a", port: 80 },
  ])

  first = Address { host: "a", port: 80 }
  second = Address { host: "a", port: 81 }
  try_saved<Address>("records with a claim", [first, second])
  try_saved<Address?>("optional records", [first, none, second])
  try_saved<[Address; 2]>("arrays of records", [[first, second], [second, first]])
  try_saved<[Text; 2]>("arrays of names", [["a", "b"], ["b", "a"]])
  try_saved<List<[Address?; 2]>>("nested arrays", [[], [[first, none]], [[none, second]]])

  try_unsaved<Team>("trees", [:person("a"), :group([]), :group([:person("a")])])

  // The prover can't prove Rota's claims for these, so they show that a release doesn't need to.
  try_unsaved<()>("the empty tuple", [()])
  try_unsaved<(Int, ())>("tuples with an empty part", [(1, ()), (2, ())])
  Console.print("done")
}

// Prints: done
