// Saves a rota as text, and restores one from it.

part of turns

// Returns JSON text from which `restore` can carry on. Nothing is rounded.
pub fn Rota.save<Member: Key + Copy + Owned + Json>(self) -> Text { snapshots.encode(@snapshot()) }

// Returns a rota that answers every call as the saved one would have. The text may have been edited
// or damaged, so all of it is checked.
pub fn Rota.restore<Member: Key + Copy + Owned + Json>(text: [u8]) -> Rota<Member>
    fails RestoreProblem {
  rota_from(snapshots.decode<Member>(text))
}

fn Rota.snapshot(self) -> Snapshot<Member> {
  var members = List.filled_by(@members.size, at => Present<Member> {
    member: @members.key_at(at),
    weight: @ledger.accounts[at].weight,
    is_suspended: @ledger.accounts[at].is_suspended,
    credit: @ledger.accounts[at].credit,
    replaces: none,
  })

  for owner, newcomer in @stand_ins {
    at = @members.position(newcomer) else panic("a stand-in is a member")
    members[at].replaces = some(owner)
  }

  removed = List.filled_by(@departed.size, at => Removed<Member> {
    member: @departed.key_at(at),
    credit: @ledger.vacated[at].credit,
  })

  Snapshot { denominator: @ledger.unit_to_save(), members, removed }
}

fn rota_from<Member: Key + Copy + Owned>(snapshot: Snapshot<Member>) -> Rota<Member>
    fails RestoreProblem {
  var members = Set<Member>(), departed = Set<Member>(), stand_ins = Map<Member, Member>()
  for present in snapshot.members {
    if not members.add(present.member) { fail :duplicate_member }
  }

  for gone in snapshot.removed {
    if members.has(gone.member) or not departed.add(gone.member) { fail :duplicate_member }
  }

  for present in snapshot.members {
    owner = present.replaces else continue
    if members.has(owner) or departed.has(owner) or stand_ins.has(owner) { fail :duplicate_member }
    stand_ins[owner] = present.member
  }

  Rota { members, departed, stand_ins, ledger: ledger_from(snapshot) }
}

fn ledger_from<Member>(snapshot: Snapshot<Member>) -> Ledger fails RestoreProblem {
  var accounts = List<Account>(), room = Int.max_value()
  for present in snapshot.members {
    if present.weight < 0 { fail :negative_weight }
    if present.weight > room { fail :too_much_weight }
    room -= present.weight
    accounts.push(Account {
      weight: present.weight,
      is_suspended: present.is_suspended,
      credit: present.credit,
    })
  }

  if snapshot.denominator <= 0 { fail :impossible_credit }
  vacated = snapshot.removed.map(gone => Account { weight: 0, credit: gone.credit })
  Ledger.restored(accounts, vacated, snapshot.denominator) else fail :impossible_credit
}
