# turns
Hands out turns among weighted members, smoothly interleaved. With weights of 5 and 2, the turns go
`a b a a b a a`, and nobody is ever a whole turn ahead or behind. You can suspend members, change
their weights, preview the coming turns and skip whole cycles.

Add it to your project with `stet add PATH/TO/turns lib/turns`, and then:

```stet
import lib/turns { Rota }

fn main() {
  var backends = Rota<Text>.new()
  backends.add("a", 5)
  backends.add("b", 2)
  Console.print(backends.preview(7).join(" "))  // a b a a b a a
  Console.print(backends.next() else "nobody")  // a
  backends.suspend("a")
  Console.print(backends.next() else "nobody")  // b
}
```

demo/main.stet is a longer program. A member can be a name, an id, or anything else that can be a
Map's key. A Rota is an ordinary value, so tasks that share one should keep it in a shared type.

| Call | What it does |
|-|-|
| `add(member, weight)` | Registers a member. A weight is 0 or more, and all of them together have to fit in an Int. |
| `next()` | Gives a turn, and returns whose it is, or none if nobody is active. |
| `preview(count)` | Returns whose the coming turns are, without taking them. It's empty if nobody is active. |
| `suspend(member)`, `resume(member)` | Leaves a member out for a while. It keeps its credit, and earns none meanwhile. |
| `set_weight(member, weight)` | Changes its share from the next turn on. It keeps its credit. |
| `remove(member)` | Takes a member out. Its credit is kept until it's added again, or a newcomer replaces it. |
| `skip_cycles(count)` | Takes that many cycles of turns, and returns how many each member got. |
| `cycle_length()` | The turns in a cycle, which is the sum of the active weights. |
| `status(member)`, `member_list()` | A member's weight, suspension and credit, and who the members are. |

A call fails with a `Problem`, and changes nothing, if a member is unknown or added twice, a weight is
negative, or the weights or the skipped turns add up to more than an Int holds.

## How it picks
A member is *active* if it has some weight and isn't suspended. Its *credit* is its exact share of
the turns so far, less the turns that it had. Its next turn is *available* while its credit isn't
negative, and *falls due* when its credit would reach 1. The available turn that falls due soonest
goes next. An overdue turn counts as due now, however late it is. NOTES.md has the rules for ties.

With fixed weights from a fresh start, credit stays between -1 and 1. A start is fresh whatever was
added, removed, suspended, resumed or reweighted before the first turn.

Later changes can push credit further, which no rule could prevent, but never past 1.5 * (n - 1)
turns either way, if there have been up to n members at once. Later turns even it out, but only among
the active members. While a member that's removed, suspended or without weight holds a debt, the
active ones stay owed that much between them, and while it holds credit they stay that far ahead.
Cycles still come to match the weights. NOTES.md has an example.

A removed member's credit is kept for it. A newcomer replaces the last member that was removed and
hasn't come back or been replaced, and takes over its credit, or else starts with none. A replacement
is final only once a turn is taken. So you can reload your members by removing them all and adding
the new list, in any order, and those that stay keep their own credit. For a member that will miss
some turns and then return, use `suspend`, since a newcomer could take its credit if it's removed.

Credit is an exact fraction while it has a common denominator that's a multiple of the cycle length
and fits in an Int. Otherwise the first turn after a change rounds each credit toward 0, by less than
n / 2^62 of a turn.

## What it costs
A turn looks at every present member: about 40 ns for 10 members, and 4 µs for 1,000.

The first turn after a change may have to count the credits in a new denominator, which takes several
times as long, and up to 0.5 µs more if it rounds. That also goes through the credit of members that
were removed and haven't been replaced, at about 10 ns each. It isn't needed when the denominator
already suits the new cycle length. It soon does if the same few lengths keep coming back, but only
until credit first has to be rounded. From then on, most changes of length need a new one. Until that
turn is taken, each `preview` does the same work on a copy of all the credits.

`remove` takes about 6 ns for each present member. Adding back a member that wasn't the last to go
takes about 4 ns for each one that's still out. So removing 10,000 members takes about 0.3 s.

From a fresh start, or if nobody has any credit, `skip_cycles` is immediate, whatever the weights and
the count. Otherwise, after a change, it takes turns one by one until they repeat, usually for two or
three cycles of the weights in lowest terms. That's a few milliseconds for ten members with weights in
the thousands, but seconds or more for weights in the billions, and near the limit on weights it will
never finish. Every later skip that starts with some credit takes at least one such cycle too, even if
the change was undone before a turn.

## What's proved
- With fixed weights from a fresh start, every member is always less than one turn from its exact
  share, and each full cycle matches the weights exactly. That holds whatever changes came before
  the first turn.
- A suspended member is never picked, and somebody is picked whenever anybody is active.
- If any turn is available, the one that's picked is available, and none that is falls due sooner.
  That goes by the credits that the rota holds, which may have been rounded, and counts all overdue
  turns as due now.
- A preview equals the turns that follow, whatever changes came before it.
- Skipping cycles gives each member the turns, and leaves it the credit, that calling `next` would.
- Whatever changes come between two turns, a member that's there for both keeps its credit, even if it
  was removed and added again.
- Suspending, resuming and changing a weight alter nobody's credit. Adding or removing a member
  leaves the others' alone, except when it takes its own back from a newcomer that joined since the
  last turn.
- The next turn starts from exactly those credits, if they have a common denominator that's a
  multiple of the cycle length and fits in an Int. Otherwise each moves toward 0, by less than
  n / 2^62 of a turn. That limit is for one rounding, and the losses of many can add up.
- A member that comes back has its own credit, unless its replacement is final. A newcomer takes the
  credit of the last member that was removed and hasn't come back or been replaced, and otherwise
  starts with none.
- Whatever changes are made, nobody's credit passes 1.5 * (n - 1) turns either way. A member that
  replaces another starts from that one's credit, so the limit is on their turns together. It doesn't
  stop one that's replaced again and again from going short.
- A call is refused only for the reasons above, and then changes nothing.
- `status` reports the weight, suspension and credit that the rota holds, with the credit as a float.
- No call panics. That leaves out running out of memory, or of the 2^32 - 1 members that a Set holds.
  The count for `preview` or `skip_cycles` can't be negative, which is checked where you call them,
  at run time if need be. So test a count that comes from outside first, as with `Size.of(count)`.

laws.stet states the promises that take several calls, for members that are Ints. The rest are claims
on the methods in turns.stet and ledger.stet, which are proved here for Ints and Texts, and the line
`must not panic` in turns.stet. Nothing is proved about how long a call takes.

## What's only tested
- That cycles match the weights again after changes, and that credit comes back within one turn once
  every member is active and every removed one has been replaced.
- That the picks stay with those of a rota that never rounds. They can differ only where the rounding
  so far could decide between two members.
- That removed members don't slow down a turn, unless it's the first after a change.
- Which `Problem` a refused call fails with.

tests/model.tests compares every call with a plain model, for small weights. tests/exact.tests
compares picks, previews, credit and refusals with one that keeps fractions of any size, for up to 32
members and weights up to the limit. The times above were measured by hand.
