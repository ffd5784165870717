// Saves a rota as text, and restores one from it.

part of turns

// Returns JSON text from which `restore` can carry on. Nothing is rounded.
pub fn Rota.save<Member: Key + Copy + Owned + Json>(self) -> Text { snapshots.encode(@snapshot()) }

// Returns a rota that answers every call as the saved one would have. The text may have been edited
// or damaged, so all of it is checked.
pub fn Rota.restore<Member: Key + Copy + Owned + Json>(text: [u8]) -> Rota<Member>
    fails RestoreProblem {
  rota_from(snapshots.decode<Member>(text))
}

fn Rota.snapshot(self) -> Snapshot<Member> {
  claim if @is_valid() { @is_shown_by(result) }
  claim result.denominator == @ledger.unit_to_save()

  var members = List.filled_by(@members.size, at => {
    account = @ledger.accounts[in_range(at, @ledger.accounts.size)]
    Present<Member> {
      member: @members.key_at(at),
      weight: account.weight,
      is_suspended: account.is_suspended,
      credit: account.credit,
      replaces: none,
    }
  })

  for owner, newcomer in @replacements {
    invariant members.size == @members.size
    invariant not @is_valid() or every at, present in members {
      @has_terms_of(at, present) and every other: Member {
        (present.replaces == some(other))
          == (not _rest.has(other) and @replacements.get(other) == some(present.member))
      }
    }

    at = in_range(@members.position(newcomer), members.size)
    members[at].replaces = some(owner)
  }

  removed = List.filled_by(@removed.size, at => Removed<Member> {
    member: @removed.key_at(at),
    credit: @ledger.removed_credits[in_range(at, @ledger.removed_credits.size)],
  })

  Snapshot { denominator: @ledger.unit_to_save(), members, removed }
}

fn rota_from<Member: Key + Copy + Owned>(snapshot: Snapshot<Member>) -> Rota<Member>
    fails RestoreProblem {
  claim if succeeds {
    result.is_valid()
      and result.is_shown_by(snapshot)
      and result.ledger.unit == snapshot.denominator
      and result.ledger.is_prepared
        == (result.ledger.total > 0 and result.ledger.unit % result.ledger.total == 0)
  }

  claim succeeds
    == (snapshot.has_no_name_twice()
      and snapshot.has_valid_weights()
      and snapshot.has_possible_credit())

  // The reason that's given is one that applies.
  claim if fails :duplicate_member { not snapshot.has_no_name_twice() }
  claim if fails :negative_weight { snapshot.has_negative_weight() }
  claim if fails :too_much_weight { snapshot.has_too_much_weight() }
  claim if fails :impossible_credit { not snapshot.has_possible_credit() }
  claim not (fails :not_a_save) and not (fails :unknown_version)

  var members = Set<Member>(), removed = Set<Member>(), replacements = Map<Member, Member>()
  for at, present in snapshot.members {
    invariant members.size == at
    invariant every done in 0..at { members.key_at(done) == snapshot.members[done].member }

    if not members.add(present.member) { fail :duplicate_member }
  }

  for at, entry in snapshot.removed {
    invariant removed.size == at
    invariant every done in 0..at { removed.key_at(done) == snapshot.removed[done].member }
    invariant every member: Member { not (members.has(member) and removed.has(member)) }

    if members.has(entry.member) or not removed.add(entry.member) { fail :duplicate_member }
  }

  for at, present in snapshot.members {
    invariant every other: Member {
      if replacements.get(other) is some(newcomer) {
        members.position(newcomer) is some(done)
          and done < at
          and snapshot.members[done].replaces == some(other)
          and not members.has(other)
          and not removed.has(other)
      }
    }

    invariant every done in snapshot.members[..at] {
      if done.replaces is some(other) { replacements.get(other) == some(done.member) }
    }

    owner = present.replaces else continue
    if members.has(owner) or removed.has(owner) or replacements.has(owner) {
      fail :duplicate_member
    }

    replacements[owner] = present.member
  }

  Rota { members, removed, replacements, ledger: ledger_from(snapshot) }
}

fn ledger_from<Member>(snapshot: Snapshot<Member>) -> Ledger fails RestoreProblem {
  claim succeeds == (snapshot.has_valid_weights() and snapshot.has_possible_credit())
  claim if succeeds {
    result.unit == snapshot.denominator
      and result.accounts.size == snapshot.members.size
      and (every at, present in snapshot.members { present.is_for(result.accounts[at]) })
      and result.removed_credits == snapshot.removed.map(entry => entry.credit)
  }

  if snapshot.members.any(present => present.weight < 0) { fail :negative_weight }
  var accounts = List<Account>(), room = Int.max_value()
  for at, present in snapshot.members {
    invariant accounts.size == at
    invariant every done in 0..at { snapshot.members[done].is_for(accounts[done]) }
    invariant room == Int.max_value() - accounts.sum(account => account.weight) and room >= 0
    invariant room == Int.max_value() - snapshot.members[..at].sum(done => done.weight)

    if present.weight > room { fail :too_much_weight }
    room -= present.weight
    accounts.push(Account {
      weight: present.weight,
      is_suspended: present.is_suspended,
      credit: present.credit,
    })
  }

  if snapshot.denominator <= 0 { fail :impossible_credit }
  removed_credits = snapshot.removed.map(entry => entry.credit)
  prove joined(accounts, removed_credits) == snapshot.credits()
  Ledger.restored(accounts, removed_credits, snapshot.denominator) else fail :impossible_credit
}

// Whether a snapshot has just this rota's members, removed members and replacements, in their order
// and with their terms and credit.
spec fn Rota.is_shown_by(self, snapshot: Snapshot<Member>) -> Bool {
  snapshot.members.size == @members.size
    and snapshot.removed.size == @removed.size
    and (every at, present in snapshot.members {
      @has_terms_of(at, present) and every owner: Member {
        (present.replaces == some(owner)) == (@replacements.get(owner) == some(present.member))
      }
    })
    and every at, entry in snapshot.removed {
      entry.member == @removed.key_at(at) and entry.credit == @ledger.removed_credits[at]
    }
}

spec fn Rota.has_terms_of(self, at: Int, present: Present<Member>) -> Bool {
  0 <= at < @members.size
    and present.member == @members.key_at(at)
    and present.is_for(@ledger.accounts[at])
}
