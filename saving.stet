// Saves a rota as text.

part of turns

// Returns the rota as JSON text.
pub fn Rota.save<Member: Key + Copy + Owned + Json>(self) -> Text { snapshots.encode(@snapshot()) }

fn Rota.snapshot(self) -> Snapshot<Member> {
  var members = List.filled_by(@members.size, at => Present<Member> {
    member: @members.key_at(at),
    weight: @ledger.accounts[at].weight,
    is_suspended: @ledger.accounts[at].is_suspended,
    credit: @ledger.accounts[at].credit,
    replaces: none,
  })

  for owner, newcomer in @stand_ins {
    at = @members.position(newcomer) else panic("a stand-in is a member")
    members[at].replaces = some(owner)
  }

  removed = List.filled_by(@departed.size, at => Removed<Member> {
    member: @departed.key_at(at),
    credit: @ledger.vacated[at].credit,
  })

  Snapshot { denominator: @ledger.unit, members, removed }
}
