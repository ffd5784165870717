# Notes

## Open questions about the spec
- **Is "nobody is ever a whole turn ahead or behind" meant to hold through changes too?** It can't,
  whatever the rule for picking. Take four equal members, and suspend each one as soon as it has had
  a turn: after three turns the last is owed 1/4 + 1/3 + 1/2 of a turn. So the promise is kept as the
  spec's last paragraph puts it, for fixed weights from a fresh start. Through changes, credit is
  remembered, and it doesn't grow with time.
- **Should a removed member's debt be written off?** It isn't, so those that it's owed to aren't paid
  until a newcomer takes it over. Add eight members of weight 1, and six times take a turn and remove
  the member that got it. The two that stay are each owed 1.218 turns for good, since they already
  get every turn between them. Only cancelling their credit could clear that, and then members that
  come and go would starve those that stay. A suspension has the same effect while it lasts.
- **Should a member's credit outlast its replacement?** It doesn't, so members that keep replacing
  each other get their share only between them. Keep a, and let b and c replace each other on every
  turn, all with weight 1: b gets no turns, and c gets half. With `suspend` and `resume` each gets a
  quarter. Keeping credit for every name that was ever removed would take memory without limit, and
  newcomers that leave with their debt would starve those that stay.
- **Must skipping cycles after a change match the turns exactly?** It does, and so has to play them
  out. Two members with weights of 100,000,000 and 100,000,001 take 1.5 s, and the time grows in
  proportion to the weights. The alternative is to give each member count * weight turns and leave
  the credits alone. That's immediate, but puts off paying back what's owed, so the counts and the
  turns that follow could differ a little from those of `next`.
- **Of two overdue turns, should the one that fell due first go first?** The one with more credit
  does. Going by time would put a light member's small claim before a heavy member's large one, and
  let suspensions push credit further. Turns are overdue only after changes.
- **Who goes when nobody's turn is available?** That happens when suspended members hold all the
  credit. The work still has to go somewhere, so it goes to the active member who is least ahead.

## Rules that must always hold
1. With fixed weights from a fresh start, nobody is ever a whole turn from their exact share.
2. With fixed weights from a fresh start, a full cycle gives everyone exactly their weight.
3. A suspended member is never picked, and somebody is picked whenever anybody can be.
4. Among members whose turn is available, the one whose turn falls due soonest goes next.
5. Nobody gains or loses credit by being suspended, resumed or given a new weight. A member that's
   there for two turns in a row keeps its credit, whoever leaves, comes back or joins between them.
6. A preview is the turns that follow, if nothing changes.
7. Skipping cycles is the same as taking their turns one by one.
8. Apart from turns and replacements, only rounding alters a credit, and only when and as far as
   README.md says.
9. Whatever changes are made, credit stays within a limit that depends only on the most members that
   there have been at once.
10. No call panics.

## Other rules
- Of two turns that fall due at the same time, the heavier member's goes first, and then that of the
  member that was added earlier.
- Members that are a whole turn or more behind are all due now. The one with the most credit goes
  first, and then the one that was added earlier. That also settles a tie for who is least ahead.
- Once credit has been rounded, two turns that would have tied may no longer tie, so either may go
  first.
- Suspending a suspended member, or resuming one that isn't, does nothing and isn't an error.
- A suspended member's weight can be changed, and counts toward the limit on all the weights.
- A member that comes back after its replacement is final is a newcomer like any other.
- If it comes back sooner, the newcomer that had its credit starts again, as if it had just been
  added, but keeps its place in the order. If that newcomer leaves before a turn, the member that it
  replaced counts as just removed.
- A removed member's name stays in memory until it comes back or its replacement is final.
- `skip_cycles` reports on every member, with 0 for those that aren't active.
