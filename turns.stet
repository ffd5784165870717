// Hands out turns among weighted members, smoothly interleaved.
//
// Each turn, every active member earns its share of a turn as credit, and the one that's picked
// pays a whole turn. A member's next turn is available while it isn't ahead of its share, and falls
// due when it would be a whole turn behind. The available turn that falls due soonest goes next.

pub module

// A panic here would take down the caller's server. validity.stet says why no call reaches one.
must only panic explicitly

part definitions, laws, saving, validity

import json { Json }
import ./accounts { Account, have_same_terms, joined }
import ./drift
import ./fairness { is_close_to_share, is_fresh, turns_match_shares }
import ./ledger { Ledger }
import ./schedule { is_fair_pick, one_turn }
import ./sets { filter_drops_one, remove_in_order }
import ./snapshots { Present, Removed, Snapshot }

// Why a call was refused. A call that's refused changes nothing.
pub type Problem =
  | duplicate_member
  | unknown_member
  | negative_weight
  | too_much_weight
  | too_many_turns

Problem is Shown {
  fn text(self) -> Text {
    match self {
      :duplicate_member => "that member has already been added"
      :unknown_member => "there's no such member"
      :negative_weight => "a weight can't be negative"
      :too_much_weight => "the weights would add up to more than an Int can hold"
      :too_many_turns => "those cycles have more turns than an Int can count"
    }
  }
}

// Why `Rota.restore` refused a text.
pub type RestoreProblem = snapshots.RestoreProblem

pub type Count = Int where it >= 0

pub data Status {
  weight: Int,
  is_suspended: Bool,

  // The member's exact share of the turns so far, less the turns that it had. It's negative if the
  // member is ahead.
  credit: F64,
}

// A member can be any value that a Map can have as a key, such as a name or an id.
pub type Rota<Member: Key + Copy + Owned> {
  members: Set<Member>,

  // The members that were removed and haven't come back or been replaced, with the latest last.
  removed: Set<Member>,

  // The members that were replaced since the last turn, each with the newcomer that has its credit.
  // Until a turn is taken, such a member can still come back and have it.
  replacements: Map<Member, Member>,
  ledger: Ledger,
}
  // validity.stet says why this isn't a claim on Rota's values.
  claim every pub method {
    if (old self).is_valid() { @is_valid() }
  }
  // Only a turn can cost a member its own credit, or add to it. This goes by name, so `rename` has
  // its own claim for it.
  claim every pub method except [next, skip_cycles, rename] {
    if (old self).is_valid() { @keeps_own_credits(old self) }
  }
  claim every pub method {
    if (old self).is_valid() {
      @most_members() == max((old self).most_members(), @members.size)
    }
  }
  // A start stays fresh until a turn is taken.
  claim every pub method except [next, skip_cycles] {
    if (old self).is_fresh() { @is_fresh() }
  }

pub fn Rota.new() -> Rota<Member> {
  claim result.is_valid()
  claim result.is_fresh() and result.members.size == 0 and result.ledger.removed_credits.size == 0

  Rota { members: Set(), removed: Set(), replacements: Map(), ledger: Ledger.new() }
}

// Registers a member. It starts with no credit, unless it comes back or takes the place of one that
// was removed. One whose weight is 0 gets no turns.
pub fn Rota.add(edit self, take member: Member, weight: Int) fails Problem {
  claim fails == ((old @members).has(old member) or not (0 <= weight <= (old @ledger).room()))
  claim if fails { identical(self, old self) }
  claim if succeeds {
    identical(@members.keys(), (old @members).keys() + [old member])
      and @account(old member) is some(added)
      and added.weight == weight
      and not added.is_suspended
  }

  // Nobody else is affected, except that a newcomer has to give this member's credit back.
  spec taker = (old @replacements).get(old member) else old member
  claim @ledger.unit == old @ledger.unit
  claim every other: Member {
    if (old self).account(other) is some(was) {
      @account(other) is some(now)
        and now == Account { ..was, credit: if other == taker { now.credit } else { was.credit } }
    }
  }

  // A removed member takes its own credit. Otherwise this member, or the newcomer that had to give
  // its credit back, takes that of the last removed one, if any. Nobody takes that credit again.
  spec kept = old @ledger.removed_credits
  spec taken = (old @removed).position(old member) else kept.size - 1
  claim if (old self).is_valid() and succeeds {
    @account(taker) is some(account)
      and if kept.size == 0 {
        account.credit == 0 and @ledger.removed_credits.size == 0
      } else {
        account.credit == kept[taken]
          and @ledger.removed_credits == kept.without(taken)
          and identical(@removed.keys(), (old @removed).keys().without(taken))
      }
  }

  if @members.has(member) { fail :duplicate_member }
  if weight < 0 { fail :negative_weight }
  if weight > @ledger.room() { fail :too_much_weight }

  // With this tested, a caller's proof can use the claims on weights without `is_valid`.
  if @members.size != @ledger.accounts.size { panic("every member has an account") }

  // Choose which of the removed members' credits is taken, if any.
  holder = @replacements.swap_remove(member)
  taken: Size? = if @removed.position(member) is some(own) {
    // It comes back, and its credit was kept for it.
    own
  } else if holder is some(newcomer) {
    // It comes back for the credit that a newcomer holds. That one starts again, as if just added.
    @replace_last_removed(newcomer)
  } else {
    // It's a newcomer.
    @replace_last_removed(member)
  }

  if taken is some(at) { remove_in_order(edit @removed, at) }
  @members.put(member)
  @ledger.add(weight, taken)

  // The new account got the credit that's meant for the holder, which still has this member's.
  if holder is some(newcomer) {
    last = in_range(@members.size - 1, @ledger.accounts.size)
    @ledger.swap_credit(in_range(@members.position(newcomer), last), last)
  }
}

// Records that a newcomer replaces the last removed member, and returns that one's position in
// `removed`. It's none if there's nobody to replace.
fn Rota.replace_last_removed(edit self, newcomer: read Member) -> Size? {
  claim if result is some(at) { at < @removed.size }

  if @removed.is_empty() { return none }
  last = @removed.size - 1
  @replacements[@removed.key_at(last)] = newcomer
  last
}

// Takes a member out. Nobody else's credit changes, and its own is kept until it comes back or a
// newcomer takes its place.
pub fn Rota.remove(edit self, member: read Member) fails Problem {
  claim fails == not (old @members).has(member)
  claim if fails { identical(self, old self) }
  claim if (old self).is_valid() and (old self).account(member) is some(was) {
    @ledger.removed_credits == old @ledger.removed_credits + [was.credit]
      and identical(@removed.keys(), (old @removed).keys() + [(old self).owner_of(member)])
  }

  claim @account(member) is none
  claim identical(@members.keys(), (old @members).keys().filter(other => other != member))
  claim @keeps_others(old self, member)

  at = @position_of(member)
  owner = @owner_of(member)
  @replacements.swap_remove(owner)
  @removed.put(owner)
  @ledger.remove(at)
  remove_in_order(edit @members, at)
  proof filter_drops_one((old @members).keys(), at, other => other != member)
}

// Gives a member a new name, and leaves it its weight, suspension, credit and place in the order.
// The name can't be another member's, even a removed one's while its credit is kept. The newcomer
// that holds that credit may take it, and then counts as that member.
pub fn Rota.rename(edit self, member: read Member, take name: Member) fails Problem {
  spec before = old self
  spec new_name = old name
  claim if not before.members.has(member) {
    fails :unknown_member
  } else if new_name != member and before.is_taken(new_name, member) {
    fails :duplicate_member
  } else if before.is_valid() {
    succeeds
  }

  claim if fails or new_name == member { identical(self, before) }
  claim @ledger == before.ledger and identical(@removed, before.removed)
  claim if succeeds {
    before.members.position(member) is some(at)
      and identical(@members.keys(), before.members.keys().with_item_at(at, new_name))
  }

  // Nothing is kept under the old name, so adding it adds a newcomer.
  claim if before.is_valid() and succeeds and new_name != member {
    not @members.has(member) and not @removed.has(member) and not @replacements.has(member)
  }

  // Everyone keeps their own credit, even those that have yet to come back for it.
  claim every other: Member {
    if before.is_valid() and before.own_credit(other) is some(credit) {
      @own_credit(if succeeds and other == member { new_name } else { other }) == credit
    }
  }

  if not @members.has(member) { fail :unknown_member }
  if name == member { return }
  if @members.has(name) or @removed.has(name) { fail :duplicate_member }

  owner = @owner_of(member)
  if name == owner {
    @replacements.swap_remove(owner)
  } else if @replacements.has(name) {
    fail :duplicate_member
  } else if owner != member {
    @replacements[owner] = name
  }

  // The new name goes last, and so moves into the gap that the old one leaves.
  @members.put(name)
  @members.swap_remove(member)
}

// Changes a member's share of the turns from now on. It keeps its credit, and stays suspended if it
// is.
pub fn Rota.set_weight(edit self, member: read Member, weight: Int) fails Problem {
  claim if (old self).account(member) is some(was)
      and 0 <= weight <= was.weight + (old @ledger).room() {
    succeeds and @account(member) == Account { ..was, weight }
  } else {
    fails and identical(self, old self)
  }

  claim @changes_only_terms(old self, member)

  at = @position_of(member)
  account = @ledger.accounts[at]
  if weight < 0 { fail :negative_weight }
  if weight - account.weight > @ledger.room() { fail :too_much_weight }
  @ledger.change(at, weight, account.is_suspended)
}

// Leaves a member out until it's resumed. Meanwhile it keeps its credit, and earns no more.
pub fn Rota.suspend(edit self, member: read Member) fails Problem {
  claim if (old self).account(member) is some(was) {
    succeeds and @account(member) == Account { ..was, is_suspended: true }
  } else {
    fails and identical(self, old self)
  }

  claim @changes_only_terms(old self, member)

  at = @position_of(member)
  @ledger.change(at, @ledger.accounts[at].weight, is_suspended: true)
}

// Ends a member's suspension, if it has one.
pub fn Rota.resume(edit self, member: read Member) fails Problem {
  claim if (old self).account(member) is some(was) {
    succeeds and @account(member) == Account { ..was, is_suspended: false }
  } else {
    fails and identical(self, old self)
  }

  claim @changes_only_terms(old self, member)

  at = @position_of(member)
  @ledger.change(at, @ledger.accounts[at].weight, is_suspended: false)
}

// Gives the next turn, and returns whose it is. It's none if no member is active.
pub fn Rota.next(edit self) -> Member? {
  // A suspended member is never picked, and somebody is picked whenever anybody is active.
  claim if result is some(member) { (old self).is_active(member) }
  claim every member in old @members {
    if (old self).is_active(member) { result is not none }
  }

  claim if result is none { identical(self, old self) }

  // The turn goes to the available member whose turn falls due soonest.
  spec start = (old @ledger).prepared().state()
  claim if result is some(member) {
    @members.position(member) is some(at) and is_fair_pick(start.shares, start.unit, at)
  } by {
    if start.is_ready() { one_turn(start) }
  }

  // Everyone earns their share, and that member pays one turn.
  claim if result is some(member) {
    @members.position(member) == start.whose_turn() and @ledger.state() == start.step()
  }

  // Removed members' credit stays as it is, unless a change has to round it.
  claim @ledger.removed_credits == (old @ledger).prepared().removed_credits
    and identical(@removed, old @removed)

  // Nobody's weight changes, and nobody's suspension ends.
  claim identical(@members, old @members)
    and have_same_terms(@ledger.accounts, old @ledger.accounts)

  // A turn makes every replacement final.
  claim result is none or @replacements.is_empty()

  at = try @ledger.next()
  if not @replacements.is_empty() { @replacements = Map() }
  @members.key_at(in_range(at, @members.size))
}

// Returns whose the coming turns are, if nothing changes, and doesn't take them. It's empty if no
// member is active.
pub fn Rota.preview(self, count: Size) -> List<Member> {
  claim result.size == if @cycle_length() == 0 { 0 } else { count }
  claim every turn, member in result {
    @members.position(member) == @ledger.prepared().state().after(turn).whose_turn()
  }

  @ledger.preview(count).map(at => @members.key_at(in_range(at, @members.size)))
}

// Does what `count * cycle_length()` calls of `next` would, and returns how many of those turns
// each member got. From a fresh start, or if nobody has any credit, that's immediate. Otherwise it
// takes turns one by one until they start to repeat, which is usually within a few cycles, and
// later skips are then immediate until the next change or restart.
pub fn Rota.skip_cycles(edit self, count: Count) -> Map<Member, Int> fails Problem {
  spec start = (old @ledger).prepared().state()
  spec skipped = count * (old self).cycle_length()
  claim fails == (skipped > Int.max_value())
  claim if fails or skipped == 0 {
    identical(self, old self)
  } else {
    @ledger.state() == start.after(skipped)
      and @ledger.removed_credits == (old @ledger).prepared().removed_credits
      and @replacements.is_empty()
  }

  claim if succeeds {
    result.size == @members.size and every at in 0..@members.size {
      result.key_at(at) == @members.key_at(at)
        and result.value_at(at) == start.coming(skipped).count_of(at)
    }
  }

  claim identical(@members, old @members)
    and identical(@removed, old @removed)
    and have_same_terms(@ledger.accounts, old @ledger.accounts)

  if @ledger.total.checked_mul(count) is none { fail :too_many_turns }
  counts = @ledger.skip_cycles(count)
  if count > 0 and @ledger.total > 0 { @replacements = Map() }
  var by_member = Map<Member, Int>()
  for at in 0..@members.size {
    invariant by_member.size == at
    invariant every done in 0..at {
      by_member.key_at(done) == @members.key_at(done) and by_member.value_at(done) == counts[done]
    }

    by_member[@members.key_at(at)] = counts[in_range(at, counts.size)]
  }

  by_member
}

// The sum of the active members' weights, which is the number of turns in a cycle.
pub fn Rota.cycle_length(self) -> Int { @ledger.total }

// The members, in the order they were added.
pub fn Rota.member_list(self) -> List<Member> { @members.keys() }

// It's none if there's no such member.
pub fn Rota.status(self, member: read Member) -> Status? {
  claim if @account(member) is some(account) {
    result is some(status)
      and status.weight == account.weight
      and status.is_suspended == account.is_suspended
      and identical(status.credit, F64(account.credit) / F64(@ledger.unit))
  } else {
    result is none
  }

  at = try @members.position(member)
  account = @ledger.accounts[in_range(at, @ledger.accounts.size)]
  credit = F64(account.credit) / F64(@ledger.unit)
  Status { weight: account.weight, is_suspended: account.is_suspended, credit }
}

// Whose credit a member holds. That's its own, unless it's a newcomer whose replacement isn't
// final.
fn Rota.owner_of(self, member: read Member) -> Member {
  claim @replacements.get(result) == member or (result == member and not @is_replacing(member))

  for owner, newcomer in @replacements {
    if newcomer == member { return owner }
  }

  member
}
