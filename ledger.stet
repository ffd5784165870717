// Everyone's weight and credit, by position.
//
// No call on a rota reaches the panics here. validity.stet says why they're needed.

import ./accounts {
  Account, Unit, Weight, active_sum, active_weights, as_ints, credit_sum, credits_of, deal,
  have_same_terms, joined,
}
import ./carry { is_carried }
import ./cycles
import ./drift {
  adding_keeps_bound, all_credits, is_bounded, max_accounts, removing_keeps_bound,
  swapping_keeps_bound,
}
import ./fairness { cycle_comes_back }
import ./limit { is_within_limit }
import ./schedule {
  State, have_room, many_turns, room_lasts, state_of, state_with, stays_steady,
  steady_cycles_match_weights, with_own_weights,
}

pub type Ledger {
  // The members' accounts.
  pub readonly accounts: List<Account> = [],

  // The credits of members that were removed and haven't been replaced, with the latest last.
  // They're apart so that a turn doesn't have to look at them.
  pub readonly removed_credits: List<i128> = [],

  // The sum of the active weights.
  pub readonly total: Weight = 0,

  // The sum of all the weights. It fits in an Int too, so that any member can always be resumed.
  full_total: Weight = 0,

  // How many parts of credit make one turn.
  pub readonly unit: Unit = 1,

  // Whether the unit has been made to suit the weights. After a change that's left until the next
  // turn, so that a run of changes costs one conversion, and one that's undone costs no precision.
  pub readonly is_prepared: Bool = false,

  // Active weights with which a cycle is known to leave every credit as it found it, which is what
  // makes a skip immediate. They come from a fresh start, or from a skip that sees the credits
  // repeat. They're kept until a turn is taken with others, so a change that's undone loses
  // nothing.
  steady_weights: List<Weight>? = none,
}
  claim @accounts.size + @removed_credits.size <= max_accounts
  claim @total == active_sum(@accounts)
  claim @full_total == @accounts.sum(account => account.weight)
  claim credit_sum(@accounts) + as_ints(@removed_credits).sum() == 0
  claim is_bounded(joined(@accounts, @removed_credits), @unit)
  claim if @is_prepared { @total > 0 and @unit % @total == 0 }
  claim if @steady_weights is some(weights) {
    state_with(weights, credits_of(@accounts), @unit).is_steady()
      and if @is_prepared { weights == active_weights(@accounts) }
  }

pub fn Ledger.new() -> Ledger { Ledger {} }

// Returns a ledger with these accounts, or none if their credit couldn't be kept within the limit.
pub fn Ledger.restored(
  take accounts: List<Account>,
  take removed_credits: List<i128>,
  unit: Unit,
) -> Ledger? {
  spec credits = joined(old accounts, old removed_credits)
  claim (result is not none) == (credits.size <= max_accounts and is_bounded(credits, unit))
  claim if result is some(ledger) {
    ledger.accounts == old accounts
      and ledger.removed_credits == old removed_credits
      and ledger.unit == unit
      and ledger.is_prepared == (ledger.total > 0 and unit % ledger.total == 0)
  }

  if accounts.size + removed_credits.size > max_accounts { return none }
  all = accounts.map(account => account.credit) + removed_credits
  prove as_ints(all) == credits
  if not is_within_limit(all, unit) { return none }
  prove credit_sum(accounts) + as_ints(removed_credits).sum() == 0

  var total: Weight = 0, full_total: Weight = 0
  for at, account in accounts {
    invariant total == active_sum(accounts[..at]) and total <= full_total

    full_total = full_total.checked_add(account.weight) else panic("the weights fit in an Int")
    total += account.active_weight()
  }

  var ledger = Ledger { accounts, removed_credits, total, full_total, unit }

  // A unit that suits the weights is kept, as the ledger that was saved would have kept it.
  if total > 0 and unit % total == 0 { ledger.mark_prepared() }
  ledger
}

// The unit to save the credits in. If the next turn would drop the present one, a restored ledger
// mustn't keep it, or large units could round their credits to different floats.
pub fn Ledger.unit_to_save(self) -> Unit {
  spec credits = @credits()
  claim result == @unit or every credit in credits { credit == 0 }
  claim is_bounded(credits, result)

  if not @is_prepared and @has_no_credit() { 1 } else { @unit }
}

// How much more weight would fit.
pub fn Ledger.room(self) -> Weight {
  claim result == Int.max_value() - @accounts.sum(account => account.weight)

  Int.max_value() - @full_total
}

// Opens an account, with the removed member's credit that's at `taken`. That's none only if there
// are no such credits.
pub fn Ledger.add(edit self, weight: Weight, taken: Size?) {
  require weight <= @room()
  claim @unit == old @unit
  claim if taken is some(at) {
    @accounts == old @accounts + [Account { weight, credit: (old @removed_credits)[at] }]
      and @removed_credits == (old @removed_credits).without(at)
  } else {
    @accounts == old @accounts + [Account { weight, credit: 0 }] and @removed_credits.is_empty()
  }

  has_place = if taken is some(at) {
    at < @removed_credits.size
  } else {
    @removed_credits.is_empty() and @accounts.size < max_accounts
  }

  if not has_place { panic("a newcomer has a place") }

  // So there's room in the active total too.
  prove @total <= @full_total
  credit = if taken is some(at) { @removed_credits.remove(at) } else { 0 }
  @accounts.push(Account { weight, credit })
  @total += weight
  @full_total += weight
  @is_prepared = false
  @steady_weights = none
  proof adding_keeps_bound(
    credits_of(old @accounts),
    as_ints(old @removed_credits),
    taken else 0,
    credits_of(@accounts),
    as_ints(@removed_credits),
    @unit,
  )
}

// Gives an account new terms, and leaves its credit alone.
pub fn Ledger.change(edit self, at: Size, weight: Weight, is_suspended: Bool) {
  require at < @accounts.size and weight - @accounts[at].weight <= @room()
  claim @unit == old @unit and @removed_credits == old @removed_credits
  claim @accounts
    == (old @accounts).with_item_at(at, Account { ..(old @accounts)[at], weight, is_suspended })

  before = @accounts[at]
  after = Account { weight, is_suspended, credit: before.credit }
  @accounts[at] = after
  @total += after.active_weight() - before.active_weight()
  @full_total += after.weight - before.weight
  if after.active_weight() != before.active_weight() { @is_prepared = false }
}

// Gives each of two accounts the other's credit.
pub fn Ledger.swap_credit(edit self, first: Size, second: Size) {
  require first < second < @accounts.size
  spec before = old @accounts
  claim @unit == old @unit and @removed_credits == old @removed_credits
  claim @accounts
    == before
      .with_item_at(first, Account { ..before[first], credit: before[second].credit })
      .with_item_at(second, Account { ..before[second], credit: before[first].credit })

  credit = @accounts[first].credit
  @accounts[first].credit = @accounts[second].credit
  @accounts[second].credit = credit
  @is_prepared = false
  @steady_weights = none
  proof swapping_keeps_bound((old self).credits(), first, second, @credits(), @unit)
}

// Closes an account, and sets its credit aside for a later `add`. Cancelling that against the
// others' would let members that come and go take turns from those that stay.
pub fn Ledger.remove(edit self, at: Size) {
  require at < @accounts.size
  claim @unit == old @unit and @accounts == (old @accounts).without(at)
  claim @removed_credits == old @removed_credits + [(old @accounts)[at].credit]

  account = @accounts.remove(at)
  @total -= account.active_weight()
  @full_total -= account.weight
  @removed_credits.push(account.credit)
  @is_prepared = false
  @steady_weights = none
  proof removing_keeps_bound(
    credits_of(old @accounts),
    as_ints(old @removed_credits),
    at,
    credits_of(@accounts),
    as_ints(@removed_credits),
    @unit,
  )
}

// Returns the same credits, in a unit that suits the present weights.
pub fn Ledger.prepared(take self) -> Ledger {
  claim result.total == old @total and result.removed_credits.size == old @removed_credits.size
  claim have_same_terms(result.accounts, old @accounts)
  claim result.total == 0 or (result.is_prepared and result.state().is_ready())
  claim if old @is_prepared { result == old self }
  claim is_carried((old self).credits(), old @unit, result.credits(), result.unit, old @total)

  if @is_prepared or @total == 0 { return self }

  if @has_no_credit() {
    // There's nothing to carry, so the smallest unit will do.
    @unit = @total
    @steady_weights = none
    proof drift.no_credit_is_bounded(@credits(), @unit)
  } else if @unit % @total != 0 {
    @unit = carry.recount(edit @accounts, edit @removed_credits, @total, @unit)
    @steady_weights = none
  }

  @mark_prepared()
  proof with_own_weights(@accounts, @unit)
  self
}

// Records that the unit suits the present weights, which the coming turns will be taken with.
fn Ledger.mark_prepared(edit self) {
  proved require @total > 0 and @unit % @total == 0
  claim @is_prepared and @holds_same_as(old self)

  if @steady_weights is some(weights) and weights != active_weights(@accounts) {
    @steady_weights = none
  }

  @is_prepared = true
  @notice_fresh_start()
}

// If no member has any credit, that's as good as a fresh start, so the weights are steady.
fn Ledger.notice_fresh_start(edit self) {
  proved require @is_prepared
  claim @is_prepared and @holds_same_as(old self)

  if @steady_weights is none and have_no_credit(@accounts) {
    @steady_weights = active_weights(@accounts)
    proof no_credit_is_steady(@accounts, @total, @unit)
  }
}

// Whether nobody has any credit, even a removed member.
fn Ledger.has_no_credit(self) -> Bool {
  have_no_credit(@accounts) and @removed_credits.all(credit => credit == 0)
}

fn have_no_credit(accounts: [Account]) -> Bool { accounts.all(account => account.credit == 0) }

// Gives one turn, and returns the position of the account that got it.
pub fn Ledger.next(edit self) -> Size? {
  spec start = (old self).prepared().state()
  claim @total == old @total and have_same_terms(@accounts, old @accounts)
  claim if result is some(at) {
    at < @accounts.size
      and @accounts[at].active_weight() > 0
      and at == start.whose_turn()
      and @state() == start.step()
      and @removed_credits == (old self).prepared().removed_credits
      and @is_prepared
  } else {
    self == old self
  }

  claim (result is none) == @accounts.all(account => account.active_weight() == 0)

  if @total == 0 { return none }
  if not @is_prepared { self = @prepared() }
  prove if @steady_weights is not none { @state().step().is_steady() } by {
    with_own_weights(@accounts, @unit)
    stays_steady(@state())
  }

  proof bound_lasts(self, 1)
  picked = deal(edit @accounts, @total, @unit)
  proof with_own_weights(@accounts, @unit)
  prove all_credits(@state(), as_ints(@removed_credits)) == @credits()
  picked
}

// Returns the positions that the coming turns will go to, by taking those turns on a copy.
pub fn Ledger.preview(self, count: Size) -> List<Size> {
  claim result.size == if @total == 0 { 0 } else { count }
  claim every at in result { at < @accounts.size }
  claim every turn, at in result { at == @prepared().state().after(turn).whose_turn() }

  if @total == 0 { return [] }
  if @is_prepared { @deal_on_copy(count) } else { @prepared().deal_on_copy(count) }
}

fn Ledger.deal_on_copy(self, count: Size) -> List<Size> {
  proved require @is_prepared
  claim result.size == count
  claim every at in result { at < @accounts.size }
  claim every turn, at in result { at == @state().after(turn).whose_turn() }

  var ahead = copy @accounts, picked = List<Size>()
  for turn in 0..count {
    invariant state_of(ahead, @total, @unit) == @state().after(turn)

    proof bound_lasts(self, turn)
    picked.push(deal(edit ahead, @total, @unit))
  }

  picked
}

// Takes `count` cycles of turns, and returns how many of them each account got.
pub fn Ledger.skip_cycles(edit self, count: Int) -> List<Int> {
  require count >= 0 and @total.checked_mul(count) is not none
  spec start = (old self).prepared().state()
  spec turns = count * old @total
  claim @total == old @total and have_same_terms(@accounts, old @accounts)
  claim if turns == 0 {
    self == old self
  } else {
    @state() == start.after(turns)
      and @removed_credits == (old self).prepared().removed_credits
      and @is_prepared
  }

  claim result.size == @accounts.size
  claim every at, had in result { had == start.coming(turns).count_of(at) }

  if count == 0 or @total == 0 { return List.filled(@accounts.size, 0) }
  if not @is_prepared { self = @prepared() }

  // Turns may have cleared everyone's credit since the ledger was prepared.
  @notice_fresh_start()
  if @steady_weights is none { return @play_cycles(count) }

  // Each cycle gives everyone their weight, and changes no credit.
  proof with_own_weights(@accounts, @unit)
  proof steady_cycles_match_weights(start, count)
  @accounts.map(account => count * account.active_weight())
}

// The same, for weights that aren't known to be steady. It finds out if they've become so.
fn Ledger.play_cycles(edit self, count: Int) -> List<Int> {
  proved require @is_prepared and count >= 0 and count * @total <= Int.max_value()
  spec start = (old self).state()
  spec turns = count * old @total
  claim @total == old @total and have_same_terms(@accounts, old @accounts)
  claim @state() == start.after(turns) and @removed_credits == old @removed_credits and @is_prepared
  claim result.size == @accounts.size
  claim every at, had in result { had == start.coming(turns).count_of(at) }

  before = copy @accounts
  proof bound_lasts(self, turns)
  has_repeated = cycles.skip(edit @accounts, @total, @unit, count)
  @steady_weights = if has_repeated { active_weights(@accounts) } else { none }
  proof with_own_weights(@accounts, @unit)
  prove all_credits(@state(), as_ints(@removed_credits)) == @credits()
  proof many_turns(start, turns)
  prove turns * start.rate == count * @unit
  prove every at in 0..before.size {
    before[at].credit - @accounts[at].credit
      == (start.coming(turns).count_of(at) - count * before[at].active_weight()) * @unit
  }

  prove every at in 0..before.size {
    start.shares[at].credit == before[at].credit
      and @state().shares[at].credit == @accounts[at].credit
      and (before[at].credit - @accounts[at].credit) / @unit
        == start.coming(turns).count_of(at) - count * before[at].active_weight()
  }

  List.filled_by(before.size, at => cycles.turns_had(before[at], @accounts[at], @unit, count))
}

pub spec fn Ledger.credits(self) -> [Int] { joined(@accounts, @removed_credits) }

pub spec fn Ledger.state(self) -> State { state_of(@accounts, @total, @unit) }

// Whether two ledgers have the same weights, suspensions and credits, in the same unit.
spec fn Ledger.holds_same_as(self, other: Ledger) -> Bool {
  @accounts == other.accounts
    and @removed_credits == other.removed_credits
    and @total == other.total
    and @unit == other.unit
}

// Whether `restored` is what saving and restoring this ledger gives.
pub spec fn Ledger.is_restored_as(self, restored: Ledger) -> Bool {
  restored.accounts == @accounts
    and restored.removed_credits == @removed_credits
    and restored.unit == @unit_to_save()
    and restored.is_prepared == (restored.total > 0 and restored.unit % restored.total == 0)
}

// The next turn starts from the same credits in the same unit, even if it has to round them.
pub proof fn restoring_keeps_start(saved: Ledger, restored: Ledger) {
  require saved.is_restored_as(restored) and saved.total > 0
  claim restored.prepared().state() == saved.prepared().state()
  claim restored.prepared().removed_credits == saved.prepared().removed_credits

  prove restored.total == saved.total
}

proof fn no_credit_is_steady(accounts: [Account], total: Int, unit: Int) {
  require total == active_sum(accounts) and total > 0 and unit > 0 and unit % total == 0
  require accounts.size <= Size.max_items() and every account in accounts { account.credit == 0 }
  claim state_with(active_weights(accounts), credits_of(accounts), unit).is_steady()

  with_own_weights(accounts, unit)
  cycle_comes_back(state_of(accounts, total, unit))
}

proof fn bound_lasts(ledger: Ledger, turns: Int) {
  require ledger.is_prepared and turns >= 0

  spec removed = as_ints(ledger.removed_credits)
  claim is_bounded(all_credits(ledger.state().after(turns), removed), ledger.unit)
  claim ledger.state().always_has_room() and have_room(ledger.state().shares)
  claim have_room(ledger.state().after(turns).shares)

  prove all_credits(ledger.state(), removed) == ledger.credits()
  drift.turns_keep_bound(ledger.state(), removed, turns)
  drift.bound_leaves_room(ledger.state(), removed)
  room_lasts(ledger.state(), 0)
  room_lasts(ledger.state(), turns)
}
