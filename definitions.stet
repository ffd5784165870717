// The definitions that Rota's claims are written in. None of this is compiled.

part of turns

spec fn Rota.account(self, member: read Member) -> Account? {
  @ledger.accounts.get(try @members.position(member))
}

spec fn Rota.is_active(self, member: read Member) -> Bool {
  @account(member) is some(account) and account.weight > 0 and not account.is_suspended
}

// The most members that there have been at once.
spec fn Rota.most_members(self) -> Int { @members.size + @ledger.removed_credits.size }

// Whether nobody has any credit, even a removed member.
spec fn Rota.is_fresh(self) -> Bool {
  (every account in @ledger.accounts { account.credit == 0 })
    and every credit in @ledger.removed_credits { credit == 0 }
}

// Whether everyone but `member` has the weight, suspension and credit that they had before.
spec fn Rota.keeps_others(self, before: Rota<Member>, member: read Member) -> Bool {
  @ledger.unit == before.ledger.unit
    and every other: Member { other == member or @account(other) == before.account(other) }
}

// The same, and nobody has come or gone.
spec fn Rota.changes_only_terms(self, before: Rota<Member>, member: read Member) -> Bool {
  @keeps_others(before, member)
    and identical(@members, before.members)
    and identical(@removed, before.removed)
    and identical(@replacements, before.replacements)
    and @ledger.removed_credits == before.ledger.removed_credits
}

spec fn Rota.is_replacing(self, member: read Member) -> Bool {
  any owner: Member { @replacements.get(owner) == member }
}

// Whether a name belongs to a member, or to a removed one whose credit `member` doesn't hold.
spec fn Rota.is_taken(self, name: read Member, member: read Member) -> Bool {
  @members.has(name)
    or @removed.has(name)
    or (@replacements.get(name) is some(newcomer) and newcomer != member)
}

// The credit that's a member's own, wherever it's kept. A newcomer's isn't until its replacement
// is final.
spec fn Rota.own_credit(self, member: read Member) -> Int? {
  if @is_replacing(member) { return none }
  if @account(@replacements.get(member) else member) is some(account) { return account.credit }
  try @ledger.removed_credits.get(try @removed.position(member))
}

spec fn Rota.keeps_own_credits(self, before: Rota<Member>) -> Bool {
  @ledger.unit == before.ledger.unit and every member: Member {
    if before.own_credit(member) is some(credit) { @own_credit(member) == credit }
  }
}
