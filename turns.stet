// Hands out turns among weighted members, smoothly interleaved.
//
// Each turn, every active member earns its share of a turn as credit, and the one that's picked
// pays a whole turn. A member's next turn is available while it isn't ahead of its share, and falls
// due when it would be a whole turn behind. The available turn that falls due soonest goes next.

pub module

import ./ledger { Ledger }

// Why a call was refused. A call that's refused changes nothing.
pub type Problem =
  | duplicate_member
  | unknown_member
  | negative_weight
  | too_much_weight
  | too_many_turns

Problem is Shown {
  fn text(self) -> Text {
    match self {
      :duplicate_member => "that member has already been added"
      :unknown_member => "there's no such member"
      :negative_weight => "a weight can't be negative"
      :too_much_weight => "the weights would add up to more than an Int can hold"
      :too_many_turns => "those cycles have more turns than an Int can count"
    }
  }
}

pub type Count = Int where it >= 0

pub data Status {
  weight: Int,
  is_suspended: Bool,

  // The member's exact share of the turns so far, less the turns that it had. It's negative if the
  // member is ahead.
  credit: F64,
}

// A member can be any value that a Map can have as a key, such as a name or an id.
pub type Rota<Member: Key + Copy + Owned> { members: Set<Member>, ledger: Ledger }

pub fn Rota.new() -> Rota<Member> { Rota { members: Set(), ledger: Ledger.new() } }

// Registers a member. It starts with no credit, unless it takes the place of one that was removed.
// One whose weight is 0 gets no turns.
pub fn Rota.add(edit self, take member: Member, weight: Int) fails Problem {
  if @members.has(member) { fail :duplicate_member }
  if weight < 0 { fail :negative_weight }
  if weight > @ledger.room() { fail :too_much_weight }
  @members.put(member)
  @ledger.add(weight)
}

// Forgets a member. Nobody else's credit changes, and its own is kept for the next one that's
// added.
pub fn Rota.remove(edit self, member: read Member) fails Problem {
  @ledger.remove(@position_of(member))
  @members.retain(other => other != member)
}

// Changes a member's share of the turns from now on. It keeps its credit, and stays suspended if it
// is.
pub fn Rota.set_weight(edit self, member: read Member, weight: Int) fails Problem {
  at = @position_of(member)
  account = @ledger.accounts[at]
  if weight < 0 { fail :negative_weight }
  if weight - account.weight > @ledger.room() { fail :too_much_weight }
  @ledger.change(at, weight, account.is_suspended)
}

// Leaves a member out until it's resumed. Meanwhile it keeps its credit, and earns no more.
pub fn Rota.suspend(edit self, member: read Member) fails Problem {
  at = @position_of(member)
  @ledger.change(at, @ledger.accounts[at].weight, is_suspended: true)
}

// Ends a member's suspension, if it has one.
pub fn Rota.resume(edit self, member: read Member) fails Problem {
  at = @position_of(member)
  @ledger.change(at, @ledger.accounts[at].weight, is_suspended: false)
}

// Gives the next turn, and returns whose it is. It's none if no member is active.
pub fn Rota.next(edit self) -> Member? { @members.key_at(try @ledger.next()) }

// Returns whose the coming turns are, if nothing changes, and doesn't take them. It's empty if no
// member is active.
pub fn Rota.preview(self, count: Size) -> List<Member> {
  @ledger.preview(count).map(at => @members.key_at(at))
}

// Does what `count * cycle_length()` calls of `next` would, and returns how many of those turns
// each member got. From a fresh start that's immediate. After a change, it takes turns one by one
// until they start to repeat, which is usually within a few cycles.
pub fn Rota.skip_cycles(edit self, count: Count) -> Map<Member, Int> fails Problem {
  if @ledger.total.checked_mul(count) is none { fail :too_many_turns }
  counts = @ledger.skip_cycles(count)
  var by_member = Map<Member, Int>()
  for at in 0..@members.size { by_member[@members.key_at(at)] = counts[at] }
  by_member
}

// The sum of the active members' weights, which is the number of turns in a cycle.
pub fn Rota.cycle_length(self) -> Int { @ledger.total }

// The members, in the order they were added.
pub fn Rota.member_list(self) -> List<Member> { @members.keys() }

// It's none if there's no such member.
pub fn Rota.status(self, member: read Member) -> Status? {
  account = @ledger.accounts[try @members.position(member)]
  credit = F64(account.credit) / F64(@ledger.unit)
  Status { weight: account.weight, is_suspended: account.is_suspended, credit }
}

fn Rota.position_of(self, member: read Member) -> Size fails Problem {
  @members.position(member) else fail :unknown_member
}
