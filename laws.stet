// The promises that take several calls to state. Each is a function that makes those calls, and is
// only here for its claims.

part of turns

// Calls `next` some number of times, and returns who got the turns.
fn take_turns(edit rota: Rota<Int>, count: Size) -> List<Int> {
  proved require rota.is_valid()
  spec start = (old rota.ledger).prepared().state()
  claim rota.is_valid() and identical(rota.members, old rota.members)
  claim have_same_terms(rota.ledger.accounts, old rota.ledger.accounts)
  claim if count == 0 or (old rota).cycle_length() == 0 {
    result.size == 0 and identical(rota, old rota)
  } else {
    result.size == count and rota.ledger.state() == start.after(count)
  }

  claim every turn, member in result {
    rota.members.position(member) == start.after(turn).whose_turn()
  }

  claim every at in 0..rota.members.size {
    result.count_of(rota.members.key_at(at)) == start.coming(result.size).count_of(at)
  }

  var picked = List<Int>()
  for turn in 0..count {
    invariant rota.is_valid() and identical(rota.members, old rota.members)
    invariant have_same_terms(rota.ledger.accounts, old rota.ledger.accounts)
    invariant rota.ledger.total == old rota.ledger.total
    invariant if turn == 0 or (old rota).cycle_length() == 0 {
      picked.size == 0 and identical(rota, old rota)
    } else {
      picked.size == turn and rota.ledger.state() == start.after(turn) and rota.ledger.is_prepared
    }

    invariant every earlier, member in picked {
      rota.members.position(member) == start.after(earlier).whose_turn()
    }

    invariant every at in 0..rota.members.size {
      picked.count_of(rota.members.key_at(at)) == start.coming(picked.size).count_of(at)
    }

    if rota.next() is some(member) { picked.push(member) }
  }

  picked
}

// A preview equals the turns that follow, whatever has happened to the rota before.
fn preview_comes_true(edit rota: Rota<Int>, count: Size) -> Bool {
  proved require rota.is_valid()
  claim result

  foreseen = rota.preview(count)
  foreseen == take_turns(edit rota, count)
}

// Skipping cycles gives everyone the turns, and leaves them the credit, that calling `next` would.
fn skipping_is_taking_turns(rota: Rota<Int>, cycles: Count) -> Bool {
  proved require rota.is_valid()
  require cycles * rota.cycle_length() <= Size.max_items()
  claim succeeds and result

  var skipped = copy rota, stepped = copy rota
  counts = skipped.skip_cycles(cycles)
  picked = take_turns(edit stepped, cycles * rota.cycle_length())
  skipped.ledger.accounts == stepped.ledger.accounts
    and skipped.ledger.unit == stepped.ledger.unit
    and rota.member_list().all(member => counts.get(member) == picked.count(each => each == member))
}

// Whatever changes have been made, nobody's credit is beyond 3/2 * (n - 1) turns either way, if
// there have been up to n members at once.
pub proof fn credit_never_drifts(rota: Rota<Int>, member: Int) {
  require rota.is_valid()

  spec half_turns = 3 * (rota.most_members() - 1)
  claim if rota.account(member) is some(account) {
    -half_turns * rota.ledger.unit <= 2 * account.credit <= half_turns * rota.ledger.unit
  }

  drift.each_is_limited(rota.ledger.credits(), rota.ledger.unit)
}

// A member can't clear its debt by leaving and coming straight back, under its own name or a new
// one.
fn newcomer_takes_over(edit rota: Rota<Int>, leaver: Int, newcomer: Int, weight: Int) {
  proved require rota.is_valid()
  claim if succeeds and (newcomer == leaver or (old rota).own_credit(newcomer) is none) {
    (old rota).account(leaver) is some(was)
      and rota.account(newcomer) is some(now)
      and now.credit == was.credit
      and rota.ledger.unit == old rota.ledger.unit
      and rota.ledger.removed_credits == old rota.ledger.removed_credits
  }

  rota.remove(leaver)
  rota.add(newcomer, weight)
}

// The turns that follow a rename are those that would have followed, with the new name in place of
// the old, and they leave everyone the same credit.
fn rename_keeps_turns(rota: Rota<Int>, member: Int, name: Int, count: Size) -> Bool {
  proved require rota.is_valid()
  claim if succeeds { result }

  var steady = copy rota, renamed = copy rota
  renamed.rename(member, name)
  turns = take_turns(edit renamed, count)
  expected = take_turns(edit steady, count).map(each => if each == member { name } else { each })
  turns == expected
    and renamed.ledger.unit == steady.ledger.unit
    and renamed.ledger.accounts == steady.ledger.accounts
}

type Change<Member> =
  | add(Member, Int)
  | remove(Member)
  | rename(Member, Member)
  | set_weight(Member, Int)
  | suspend(Member)
  | resume(Member)

fn make_change<Member: Key + Copy + Owned>(edit rota: Rota<Member>, change: Change<Member>) {
  match change {
    :add(member, weight) => rota.add(member, weight)
    :remove(member) => rota.remove(member)
    :rename(member, name) => rota.rename(member, name)
    :set_weight(member, weight) => rota.set_weight(member, weight)
    :suspend(member) => rota.suspend(member)
    :resume(member) => rota.resume(member)
  }
}

// What a member is called once a change has been made.
fn name_after(change: Change<Int>, member: Int) -> Int {
  if change is :rename(renamed, name) and renamed == member { name } else { member }
}

// Makes a change, unless it's refused, and returns whether it was made.
fn try_change(edit rota: Rota<Int>, change: Change<Int>) -> Bool {
  proved require rota.is_valid()
  claim rota.is_valid()
  claim if (old rota).is_fresh() { rota.is_fresh() }
  claim rota.ledger.unit == old rota.ledger.unit
  claim every member: Int {
    if (old rota).own_credit(member) is some(credit) {
      rota.own_credit(if result { name_after(change, member) } else { member }) == credit
    }
  }

  make_change(edit rota, change) catch _ { return false }
  true
}

// Takes a turn, and returns the rota as that left it, and as some changes then leave it, with the
// name that `member` has by then.
fn changes_after_a_turn(
  take rota: Rota<Int>,
  changes: [Change<Int>],
  member: Int,
) -> (Rota<Int>, Rota<Int>, Int) {
  proved require rota.is_valid() and rota.cycle_length() > 0

  // Whoever leaves, comes back, joins or is renamed between two turns, a member that's there for
  // both neither gains nor loses credit by it.
  claim result.1.ledger.unit == result.0.ledger.unit
  claim if result.0.account(member) is some(was) and result.1.account(result.2) is some(now) {
    now.credit == was.credit
  }

  claim result.2 == member or any change in changes { name_after(change, member) != member }

  _ = rota.next()
  var changed = copy rota, name = member
  for change in changes {
    invariant changed.is_valid()
    invariant if rota.account(member) is some(was) { changed.own_credit(name) == was.credit }

    if try_change(edit changed, change) { name = name_after(change, name) }
  }

  (rota, changed, name)
}

// Any weights that fit can be added to a new rota, which then has just those, and a fresh start. So
// the shares that are promised below are the ones that were asked for.
fn new_rota_with(weights: [Count]) -> Rota<Int> {
  proved require weights.sum() <= Int.max_value()
  claim succeeds and result.is_valid() and result.is_fresh()
  claim succeeds and result.cycle_length() == weights.sum()
  claim succeeds
    and every member, weight in weights { result.account(member) == Account { weight } }

  var rota = Rota<Int>.new()
  for member, weight in weights {
    invariant rota.is_valid()
      and rota.members.size == member
      and rota.ledger.removed_credits.size == 0
    invariant rota.ledger.total == weights[..member].sum()
      and rota.ledger.room() == Int.max_value() - rota.ledger.total
    invariant every at in 0..member {
      rota.members.key_at(at) == at and rota.ledger.accounts[at] == Account { weight: weights[at] }
    }

    rota.add(member, weight)
  }

  rota
}

// Makes a new rota, and tries these changes on it.
fn new_rota_after(changes: [Change<Int>]) -> Rota<Int> {
  claim result.is_valid() and result.is_fresh()

  var rota = Rota<Int>.new()
  for change in changes { _ = try_change(edit rota, change) }
  rota
}

// Returns a rota as any changes left it before its first turn, and who then gets the first turns.
fn turns_after_changes(changes: [Change<Int>], count: Size) -> (Rota<Int>, List<Int>) {
  spec total = result.0.cycle_length()
  claim result.1.size == if total > 0 { count } else { 0 }

  // Everyone is less than one turn from their exact share, which is count * weight / total, or 0
  // for one that's suspended. Each full cycle matches the weights exactly.
  claim every member: Int {
    if total > 0 and result.0.account(member) is some(account) {
      -total < result.1.count_of(member) * total - count * account.active_weight() < total
        and if count % total == 0 {
          result.1.count_of(member) == count / total * account.active_weight()
        }
    }
  }

  rota = new_rota_after(changes)
  var running = copy rota
  (rota, take_first_turns(edit running, count))
}

fn take_first_turns(edit rota: Rota<Int>, count: Size) -> List<Int> {
  proved require rota.is_valid() and rota.is_fresh()
  spec total = (old rota).cycle_length()
  claim result.size == if total > 0 { count } else { 0 }
  claim every at, account in old rota.ledger.accounts {
    total == 0
      or is_close_to_share(
        result.count_of((old rota.members).key_at(at)),
        count,
        account.active_weight(),
        total,
      )
  }

  spec start = rota.ledger.prepared().state()
  prove if total > 0 {
    every at, account in rota.ledger.accounts {
      is_close_to_share(start.coming(count).count_of(at), count, account.active_weight(), total)
    }
  } by {
    prove is_fresh(start) and start.unit == start.rate * total
    turns_match_shares(start, count)
  }

  take_turns(edit rota, count)
}

// Saves a rota and restores it, apart from writing and reading the JSON.
fn restarted(rota: Rota<Int>) -> Rota<Int> {
  proved require rota.is_valid()

  // What's saved is never refused.
  claim succeeds and result.is_valid()

  // The same members are there or removed, in the same order, and with the same replacements.
  claim if succeeds {
    result.members.keys() == rota.members.keys()
      and result.removed.keys() == rota.removed.keys()
      and every owner: Int {
        result.replacements.get(owner) == rota.replacements.get(owner)
      }
  }

  // Nobody's weight, suspension or credit has changed.
  claim if succeeds {
    result.ledger.accounts == rota.ledger.accounts
      and result.ledger.removed_credits == rota.ledger.removed_credits
      and (result.ledger.unit == rota.ledger.unit or rota.is_fresh())
  }

  claim if succeeds { rota.ledger.is_restored_as(result.ledger) }

  snapshot = rota.snapshot()
  prove snapshot.credits() == rota.ledger.credits()
  prove snapshot.members.map(present => present.weight)
    == rota.ledger.accounts.map(account => account.weight)
  prove snapshot.has_no_name_twice()
  prove snapshot.has_valid_weights()
  prove snapshot.has_possible_credit()
  rota_from(snapshot)
}

// A restart never changes who gets the turns that follow, or the credit that they leave.
fn restart_keeps_turns(rota: Rota<Int>, count: Size) -> Bool {
  proved require rota.is_valid()
  claim succeeds and result

  var steady = copy rota, restored = restarted(rota)
  prove if rota.cycle_length() > 0 {
    restored.ledger.prepared().state() == rota.ledger.prepared().state()
  } by {
    ledger.restoring_keeps_start(rota.ledger, restored.ledger)
  }

  turns = take_turns(edit restored, count)
  expected = take_turns(edit steady, count)
  prove turns.size == expected.size

  prove every turn in 0..turns.size { turns[turn] == expected[turn] }
  prove turns.size == 0 or restored.ledger.state() == steady.ledger.state()
  turns == expected
    and (turns.is_empty() or restored.ledger.unit == steady.ledger.unit)
    and restored.ledger.accounts == steady.ledger.accounts
}

type Call<Member> =
  | new
  | change(Change<Member>)
  | next
  | preview(Size)
  | skip_cycles(Count)
  | cycle_length
  | member_list
  | status(Member)
  | save
  | restore(List<u8>)

// No call panics, whatever its arguments are. test/sources.sh checks that each call is made here
// or in `make_change`.
fn make_call<Member: Key + Copy + Owned + Json>(edit rota: Rota<Member>, call: Call<Member>) {
  proved require rota.is_valid()
  claim never panics
  claim rota.is_valid()

  match call {
    :new => rota = Rota<Member>.new()
    :change(change) => make_change(edit rota, change)
    :next => _ = rota.next()
    :preview(count) => _ = rota.preview(count)
    :skip_cycles(count) => _ = rota.skip_cycles(count)
    :cycle_length => _ = rota.cycle_length()
    :member_list => _ = rota.member_list()
    :status(member) => _ = rota.status(member)
    :save => _ = rota.save()
    :restore(text) => rota = Rota<Member>.restore(text)
  }
}

// Generic code is proved for the types that it's called with.
fn no_call_panics(
  edit numbered: Rota<Int>,
  edit named: Rota<Text>,
  by_number: Call<Int>,
  by_name: Call<Text>,
) {
  proved require numbered.is_valid() and named.is_valid()
  claim never panics

  make_call(edit numbered, by_number)
  make_call(edit named, by_name)
}
