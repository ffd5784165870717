// What a valid rota is, and why the code tests things that are true of every rota.
//
// `is_valid` would be simplest as a claim on Rota's values. But a caller that has any claim of its
// own has to prove those again for its type of member, along with each `proved require` that Rota's
// methods call. For some types the prover gives up, and that caller then can't be released. A
// method's claims are different, since a caller only proves them if it uses them. So:
//
// - No generic type has a claim on its values, and no `pub` function has a `proved require`.
//   test/sources.sh checks both.
// - `new` and `restore` claim to make a valid rota, and every method claims to keep it valid. A
//   claim that needs those facts begins `if is_valid()`.
// - A caller's release has to prove the guards without those claims. So where the code relies on
//   them, it tests what it needs and panics otherwise, as `in_range` and `Ledger.add` do.
// - `make_call` in laws.stet proves that no call on a valid rota reaches one of those panics.

part of turns

// Whether the names and the credits agree.
spec fn Rota.is_valid(self) -> Bool {
  @members.size == @ledger.accounts.size
    and @removed.size == @ledger.removed_credits.size
    and (every member: Member { not (@members.has(member) and @removed.has(member)) })
    and (every owner: Member {
      if @replacements.get(owner) is some(newcomer) {
        @members.has(newcomer) and not @members.has(owner) and not @removed.has(owner)
      }
    })
    and every a: Member {
      every b: Member {
        if @replacements.has(a) and @replacements.get(a) == @replacements.get(b) { a == b }
      }
    }
}

// Returns a position that's in range in any valid rota.
fn in_range(position: Int?, size: Size) -> Size {
  claim result == position and result < size

  if position is some(at) and 0 <= at < size { at } else { panic("every member has an account") }
}

// The position of a member's account.
fn Rota.position_of(self, member: read Member) -> Size fails Problem {
  claim if succeeds { result < @ledger.accounts.size }

  at = @members.position(member) else fail :unknown_member
  in_range(at, @ledger.accounts.size)
}
