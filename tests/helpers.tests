// What the tests of the public calls share.

import json { Json }
import turns { Rota }

pub fn rota_with<Member: Key + Copy + Owned>(list: [(Member, Int)]) -> Rota<Member> {
  var rota = Rota<Member>.new()
  for (member, weight) in list { rota.add(member, weight) }
  rota
}

// Returns a new rota whose members are a, b, c and so on.
pub fn rota_of(weights: [Int]) -> Rota<Text> {
  rota_with(List.filled_by(weights.size, at => ("{Char(u8(97 + at))}", weights[at])))
}

// The same, after its first turns, which have to be as given.
pub fn rota_after_turns(weights: [Int], letters: Str) -> Rota<Text> {
  var rota = rota_of(weights)
  expect spell(edit rota, letters.size) == letters
  rota
}

// Returns a new rota whose members are 0, 1, 2 and so on.
pub fn numbered(weights: [Int]) -> Rota<Int> {
  rota_with(List.filled_by(weights.size, at => (Int(at), weights[at])))
}

// Takes some turns, and spells whose they were, with - for nobody's.
pub fn spell(edit rota: Rota<Text>, count: Size) -> Text {
  List.filled_by(count, _ => rota.next() else "-").join("")
}

// The members' credits, in the order that they were added.
pub fn credits(rota: Rota<Text>) -> List<F64> {
  rota.member_list().filter_map(member => rota.status(member)?.credit)
}

pub fn restart<Member: Key + Copy + Owned + Json>(edit rota: Rota<Member>) {
  rota = Rota<Member>.restore(rota.save())
}
