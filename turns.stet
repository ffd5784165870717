// Hands out turns among weighted members, smoothly interleaved.
//
// Each turn, every active member earns its share of a turn as credit, and the one that's picked
// pays a whole turn. A member's next turn is available while it isn't ahead of its share, and falls
// due when it would be a whole turn behind. The available turn that falls due soonest goes next.

pub module

import ./ledger { Ledger }

// Why a call was refused. A call that's refused changes nothing.
pub type Problem = duplicate_member | negative_weight | too_much_weight

Problem is Shown {
  fn text(self) -> Text {
    match self {
      :duplicate_member => "that member has already been added"
      :negative_weight => "a weight can't be negative"
      :too_much_weight => "the weights would add up to more than an Int can hold"
    }
  }
}

// A member can be any value that a Map can have as a key, such as a name or an id.
pub type Rota<Member: Key + Copy + Owned> { members: Set<Member>, ledger: Ledger }

pub fn Rota.new() -> Rota<Member> { Rota { members: Set(), ledger: Ledger.new() } }

// Registers a member, with no credit. One whose weight is 0 gets no turns.
pub fn Rota.add(edit self, take member: Member, weight: Int) fails Problem {
  if @members.has(member) { fail :duplicate_member }
  if weight < 0 { fail :negative_weight }
  if weight > @ledger.room() { fail :too_much_weight }
  @members.put(member)
  @ledger.add(weight)
}

// Gives the next turn, and returns whose it is. It's none if no member is active.
pub fn Rota.next(edit self) -> Member? { @members.key_at(try @ledger.next()) }

// The sum of the active members' weights, which is the number of turns in a cycle.
pub fn Rota.cycle_length(self) -> Int { @ledger.total }
