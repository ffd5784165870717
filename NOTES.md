# Notes

## Rules that must always hold
1. With fixed weights from a fresh start, nobody is ever a whole turn from their exact share, and a full
   cycle gives everyone exactly their weight.
2. A suspended member is never picked, and somebody is picked whenever anybody can be. Among members
   whose turn is available, the one whose turn falls due soonest goes next.
3. A preview is the turns that follow if nothing changes, and a skip is the same as taking its turns one
   by one, however quickly it's done.
4. Only turns, replacements and rounding alter a credit, and rounding only when and as far as README.md
   says. A member that's there for two turns in a row keeps its credit, whatever changes come between.
5. A rename changes nothing but the name. Reloading as README.md shows leaves those that stay their
   suspension and their credit, except where rule 4 has a newcomer give back the credit that it holds.
6. Whatever changes are made, credit stays within a limit that depends only on the most members that
   there have been at once, counting a save's removed ones.
7. Saving and restoring, at any point and however often, never changes who gets a turn, anybody's
   credit, or what a later change does. What the package saved is never refused. Any other text is
   either refused, or gives a rota that keeps every rule that holds after changes.
8. No call panics.
9. A program in a separate project that uses the package as README.md shows can be released, with or
   without claims of its own and with no proofs from its author, and gives the same answers as its
   ordinary build.

## Other rules
- Of two turns that fall due at the same time, the heavier member's goes first, and then that of the
  member that was added earlier. Once credit has been rounded, they may no longer tie.
- Of two overdue turns, the one with more credit goes first. If nobody's turn is available, the active
  member that's least ahead goes. In both cases a tie goes to the one that was added earlier.
- Suspending a suspended member, resuming one that isn't, or giving one the name that it has does
  nothing, and isn't an error.
- A suspended member's weight can be changed, and counts toward the limit on all the weights.
- A member that comes back after its replacement is final is a newcomer like any other.
- A newcomer that has to give credit back starts again, as if it had just been added, but keeps its
  place in the order.
- Until a replacement is final, it goes with the newcomer to any new name. If the newcomer leaves, the
  member that it replaced counts as just removed.
- A removed member's name stays in memory until it comes back or its replacement is final.
- A call of `next` or `skip_cycles` that gives nobody a turn doesn't make a replacement final.
- `skip_cycles` reports on every member, with 0 for those that aren't active.
- A number in a save's string is decimal digits, and may have a sign or leading zeros. The version
  goes by its value, so `1.0` is version 1, and `"1"` is of the wrong form.
- A member in a save is read strictly: `1.0` isn't the Int 1, and a record can't have an unknown
  field. `"replaces":null` names a member that's none, and is refused if members aren't optional.
- A save may begin with a byte-order mark.
- A text of 1 GiB or more whose fields aren't version 1's is `:not_a_save`, whatever its version.
- If nobody has any credit and no turn has been taken since a change, a save's denominator is 1.
