# Notes

## Open questions about the spec
- **Is "nobody is ever a whole turn ahead or behind" meant to hold through changes too?** It can't,
  whatever the rule for picking. Take four equal members, and suspend each one as soon as it has had
  a turn: after three turns the last is owed 1/4 + 1/3 + 1/2 of a turn. So the promise is kept as the
  spec's last paragraph puts it, for fixed weights from a fresh start. Through changes, credit is
  remembered and paid back, and it doesn't grow with time.
- **Who goes when nobody's turn is available?** That happens when suspended members hold all the
  credit. The work still has to go somewhere, so it goes to the active member who is least ahead.

## Rules that must always hold
1. With fixed weights from a fresh start, nobody is ever a whole turn from their exact share.
2. With fixed weights from a fresh start, a full cycle gives everyone exactly their weight.
3. A suspended member is never picked, and somebody is picked whenever anybody can be.
4. Among members whose turn is available, the one whose turn falls due soonest goes next.
5. Nobody gains or loses credit by being suspended, resumed or given a new weight.
6. A preview is the turns that follow, if nothing changes.
7. Skipping cycles is the same as taking their turns one by one.
