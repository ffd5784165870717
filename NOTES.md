# Notes

## Decisions
The owner has settled these.
- **"Nobody is ever a whole turn ahead or behind" is for fixed weights from a fresh start.** It can't
  hold through changes, whatever the rule for picking. Take four equal members, and suspend each one
  as soon as it has had a turn: after three turns the last is owed 1/4 + 1/3 + 1/2 of a turn. Through
  changes, credit is remembered, and it doesn't grow with time.
- **A removed member's debt isn't written off,** so those that it's owed to aren't paid until a
  newcomer takes it over. Add eight members of weight 1, and six times take a turn and remove the
  member that got it. The two that stay are each owed 1.218 turns for good, since they already get
  every turn between them. Only cancelling their credit could clear that, and then members that come
  and go would starve those that stay. A suspension has the same effect while it lasts.
- **A member's credit doesn't outlast its replacement,** so members that keep replacing each other
  get their share only between them. Keep a, and let b and c replace each other on every turn, all
  with weight 1: b gets no turns, and c gets half. With `suspend` and `resume` each gets a quarter.
  Keeping credit for every name that was ever removed would take memory without limit, and newcomers
  that leave with their debt would starve those that stay.
- **Skipping cycles after a change matches the turns exactly,** and so has to play them out. Two
  members with weights of 100,000,000 and 100,000,001 take 1.5 s, and the time grows in proportion to
  the weights. Giving each member count * weight turns would be immediate, but would put off paying
  back what's owed. But a change that's undone before a turn costs a skip nothing, and skips are
  immediate again once one has seen the credits repeat.
- **Of two overdue turns, the one with more credit goes first.** Going by time would put a light
  member's small claim before a heavy member's large one, and let suspensions push credit further.
  Turns are overdue only after changes.
- **When nobody's turn is available, the active member who is least ahead goes.** That happens when
  suspended members hold all the credit, and the work still has to go somewhere.
- **Members of a type that contains itself aren't saved.** Calling `save` on such a rota doesn't
  compile, and the other calls work. JSON takes such a value only to a depth of 256, so either saving
  could fail, or it could write a text that's then refused.
- **A member can't take the name of a removed one whose credit is kept,** unless it holds that credit.
  The rename is refused as a duplicate, with the words "that member has already been added". The credit
  is kept under that name, so its owner couldn't otherwise come back for it.

## Rules that must always hold
1. With fixed weights from a fresh start, nobody is ever a whole turn from their exact share.
2. With fixed weights from a fresh start, a full cycle gives everyone exactly their weight.
3. A suspended member is never picked, and somebody is picked whenever anybody can be.
4. Among members whose turn is available, the one whose turn falls due soonest goes next.
5. Nobody gains or loses credit by being suspended, resumed or given a new weight. A member that's
   there for two turns in a row keeps its credit, whoever leaves, comes back, joins or is renamed
   between them.
6. A preview is the turns that follow, if nothing changes.
7. Skipping cycles is the same as taking their turns one by one, however quickly it's done.
8. Apart from turns and replacements, only rounding alters a credit, and only when and as far as
   README.md says.
9. Whatever changes are made, credit stays within a limit that depends only on the most members that
   there have been at once.
10. No call panics.
11. Saving and restoring, at any point and however often, never changes who gets a turn, anybody's
    credit, or what a later change does. What the package saved is never refused.
12. Any text is either refused, or gives a rota that keeps every rule that holds after changes. For
    rule 9, its members and its removed ones count as having been there at once.
13. A program in a separate project that uses the package as README.md shows can be released, with or
    without claims of its own and with no proofs from its author, and gives the same answers as its
    ordinary build.
14. A rename changes nobody's turns or credit. The turns that follow are those that would have
    followed, with the new name in place of the old.
15. Reloading as README.md shows never changes the credit or the suspension of a member that stays,
    except where rule 5 has a newcomer give back the credit that it holds.

## Other rules
- Of two turns that fall due at the same time, the heavier member's goes first, and then that of the
  member that was added earlier.
- Members that are a whole turn or more behind are all due now. The one with the most credit goes
  first, and then the one that was added earlier. That also settles a tie for who is least ahead.
- Once credit has been rounded, two turns that would have tied may no longer tie, so either may go
  first.
- Suspending a suspended member, or resuming one that isn't, does nothing and isn't an error.
- A suspended member's weight can be changed, and counts toward the limit on all the weights.
- A member that comes back after its replacement is final is a newcomer like any other.
- If it comes back sooner, the newcomer that had its credit starts again, as if it had just been
  added, but keeps its place in the order. If that newcomer leaves before a turn, the member that it
  replaced counts as just removed.
- A removed member's name stays in memory until it comes back or its replacement is final. Until then
  a rename to that name is refused, even if the credit that's kept is 0.
- A newcomer that's renamed before its replacement is final still replaces the same member. It alone
  may take that member's name, and then counts as that member, come back.
- Renaming a member to the name that it has does nothing and isn't an error, but an unknown member is
  refused as unknown, whatever the new name.
- `skip_cycles` reports on every member, with 0 for those that aren't active.
- A number in a save's string is decimal digits, and may have a sign or leading zeros. The version
  goes by its value, so `1.0` is version 1, and `"1"` is of the wrong form.
- A member in a save is read strictly: `1.0` isn't the Int 1, and a record can't have an unknown
  field. `"replaces":null` names a member that's none, and is refused if members aren't optional.
- A save may begin with a byte-order mark.
- A text of 1 GiB or more whose fields aren't version 1's is `:not_a_save`, whatever its version.
- If nobody has any credit and no turn has been taken since a change, a save's denominator is 1.
