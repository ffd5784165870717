# turns
Hands out turns among weighted members, smoothly interleaved. With weights of 5 and 2, the turns go
`a b a a b a a`, and nobody is ever a whole turn ahead or behind. You can suspend members, change
their weights, rename them, preview the coming turns, skip whole cycles, and save a rota to carry on
from later.

Add it to your project with `stet add PATH/TO/turns lib/turns`, which takes a minute or so. To try
it in a new one, start with `stet new DIR tool empty`, and put this in src/main.stet:

```stet
import lib/turns { Rota }

fn main() {
  var backends = Rota<Text>.new()
  backends.add("a", 5)
  backends.add("b", 2)
  Console.print(backends.preview(7).join(" "))  // Prints: a b a a b a a
  Console.print(backends.next() else "nobody")  // Prints: a
  backends.suspend("a")
  Console.print(backends.next() else "nobody")  // Prints: b
}
```

demo/main.stet is a longer program. A member can be a name, an id, or anything else that can be a
Map's key. A Rota is an ordinary value, so tasks that share one should keep it in a shared type.

| Call | What it does |
|-|-|
| `add(member, weight)` | Registers a member. A weight is 0 or more, and all of them together have to fit in an Int. |
| `next()` | Gives a turn, and returns whose it is, or none if nobody is active. |
| `preview(count)` | Returns whose the coming turns are, without taking them. It's empty if nobody is active. |
| `suspend(member)`, `resume(member)` | Leaves a member out for a while. It keeps its credit, and earns none meanwhile. |
| `set_weight(member, weight)` | Changes its share from the next turn on. It keeps its credit. |
| `rename(member, name)` | Gives it a new name. It keeps its weight, suspension, credit and place in the order, and the old name is free. |
| `remove(member)` | Takes a member out. Its credit is kept until it's added again, or a newcomer replaces it. |
| `skip_cycles(count)` | Takes that many cycles of turns, and returns how many each member got. |
| `cycle_length()` | The turns in a cycle, which is the sum of the active weights. |
| `status(member)`, `member_list()` | A member's weight, suspension and credit, and who the members are. |
| `save()`, `Rota<Member>.restore(text)` | Returns the rota as JSON text, and makes a rota from that. |

A call fails with a `Problem`, and changes nothing, if a member is unknown or added twice, a new name
is taken, a weight is negative, or the weights or the skipped turns add up to more than an Int holds.
`restore` has its own reasons, which are below.

A name is taken if another member has it, or a removed one whose credit is still kept, and `rename`
then fails with `:duplicate_member`. Only the newcomer that holds that credit may take such a name. To
free it for another, add the removed member again, rename it to an unused name, and remove it.

## How it picks
A member is *active* if it has some weight and isn't suspended. Its *credit* is its exact share of
the turns so far, less the turns that it had. Its next turn is *available* while its credit isn't
negative, and *falls due* when its credit would reach 1. The available turn that falls due soonest
goes next. An overdue turn counts as due now, however late it is. NOTES.md has the rules for ties.

With fixed weights from a fresh start, credit stays between -1 and 1. A start is fresh whatever was
added, removed, suspended, resumed or reweighted before the first turn. A rename isn't a turn or a
change of weights, so it doesn't end a fresh start, whenever it comes.

Later changes can push credit further, which no rule could prevent, but never past 1.5 * (n - 1)
turns either way, if there have been up to n members at once. Later turns even it out, but only among
the active members. While a member that's removed, suspended or without weight holds a debt, the
active ones stay owed that much between them, and while it holds credit they stay that far ahead.
Cycles still come to match the weights. NOTES.md has an example.

A removed member's credit is kept for it. A newcomer replaces the last member that was removed and
hasn't come back or been replaced, and takes over its credit, or else starts with none. A replacement
is final only once a turn is taken. A member that comes back before then has its own credit, but isn't
suspended, and goes last in the order. For a member that will miss some turns and then return, use
`suspend`, since a newcomer could take its credit if it's removed.

Credit is an exact fraction while it has a common denominator that's a multiple of the cycle length
and fits in an Int. Otherwise the first turn after a change rounds each credit toward 0, by less than
n / 2^62 of a turn.

## Reloading members
To take a new list of members, change only what differs, as demo/reload.stet does.

```stet
import lib/turns { Rota }

fn reload(edit rota: Rota<Text>, list: [(Text, Int)]) {
  // A bad list is refused here, before anything has changed.
  var wanted = Rota<Text>.new()
  for (member, weight) in list { wanted.add(member, weight) }

  // Weights go down before any go up, so that they never add up to too much on the way.
  for member in rota.member_list() {
    if wanted.status(member) is some(new) {
      if rota.status(member) is some(now) and new.weight < now.weight {
        rota.set_weight(member, new.weight)
      }
    } else {
      rota.remove(member)
    }
  }

  for (member, weight) in list {
    if rota.status(member) is none {
      rota.add(member, weight)
    } else {
      rota.set_weight(member, weight)
    }
  }
}

fn main() {
  var backends = Rota<Text>.new()
  reload(edit backends, [("a", 1), ("b", 1)])
  backends.suspend("b")
  reload(edit backends, [("b", 3), ("a", 1)])
  Console.print(backends.preview(4).join(" "))  // Prints: a a a a
  backends.resume("b")
  Console.print(backends.preview(4).join(" "))  // Prints: b a b b
}
```

Members on both lists keep their credit, suspension and place in the order, and take their new weight.
Those that aren't on the new list are removed, in the order they were added, and newcomers are then
added, in the list's order. An unchanged list changes nothing, and nor does one that's refused.

There's one exception. If a member has been replaced since the last turn, and a reload brings it back,
it takes its own credit back from the newcomer that held it, even if that newcomer stays.

The time is in proportion to the number of members, at about 10 ms for 30,000. But each member that
leaves costs a `remove`, and one that comes back while its credit is kept can cost as much. So a reload
in which 30,000 leave takes about 3.5 s, and so does one that brings them all back.

## Saving and restoring
A job that starts fresh on each run would starve its light members. This one, which is demo/job.stet,
carries on from its last run. The package doesn't store the text, so if runs can overlap, have them
take a lock.

```stet
import io
import lib/turns { Rota }

fn restore_or_start() -> Rota<Text> {
  saved = io.read("rota.json") catch e {
    if e.reason is not :missing { fail e }
    var fresh = Rota<Text>.new()
    fresh.add("a", 90)
    fresh.add("b", 9)
    fresh.add("c", 1)
    return fresh
  }

  // A save that's refused stops the job, so that it isn't overwritten before it can be mended.
  Rota<Text>.restore(saved)
}

fn main() {
  var rota = restore_or_start()
  for _ in 0..10 { Console.print(rota.next() else "nobody") }
  io.save("rota.json", rota.save())
}
```

The job won't build until it's allowed to edit its save. Add the last of these lines to its limits in
package.stet, or run `stet needs src/main.stet --fix`, which does that for you.

```
limits src/main.stet
  may run nothing
  may edit rota.json
```

`save` never fails, and changes nothing. The restored rota answers every later call as the saved one
would have, ties and rounding included. Only these two calls need members that are `Json`, and they
have to read back as they were written. A member's type can't contain itself.

This is a save of a with weight 5 and b with weight 2, after one turn. It's written on one line, but
white space and the order of fields don't matter.

```json
{"version":1,"denominator":"7","members":[
  {"member":"a","weight":"5","suspended":false,"credit":"-2"},
  {"member":"b","weight":"2","suspended":false,"credit":"2"}],"removed":[]}
```

- A member's credit is exactly `credit` / `denominator` turns. Nothing is rounded.
- Weights, credits and the denominator are whole numbers in strings, since many stores read JSON
  numbers as floats. A credit has to fit in an i128, and the others in an Int. A member is written as
  its own JSON, so such a store could still round one that's a number beyond 2^53.
- `members` is in the order they were added.
- `removed` has a `member` and a `credit` for each removed member whose credit is still kept, with the
  latest last.
- A newcomer whose replacement isn't final yet also has `replaces`, naming the member whose credit it
  holds.

You can edit a save by hand. `restore` takes text or bytes, and fails with a `RestoreProblem` for just
these reasons. If several apply it gives one of them, but another version always comes first.

| Reason | When |
|-|-|
| `:not_a_save` | It isn't JSON, a field is missing, unknown, repeated or of the wrong form, or a number doesn't fit. |
| `:unknown_version` | Its version is a number other than 1, whatever its other fields are. |
| `:duplicate_member` | A member is named twice, counting `removed` and `replaces`. |
| `:negative_weight` | A weight is negative. |
| `:too_much_weight` | The weights, suspended ones included, add up to more than an Int holds. |
| `:impossible_credit` | The denominator isn't positive, or the credits fail the test below. |

Take all n credits, those in `removed` included. They have to add up to 0, and for each k from 1 to n,
the k largest have to add up to at most 1.5 * k * (n - k) * `denominator`. So of two members, neither
may be more than 1.5 turns from its share. It isn't enough to test each credit alone, since later
turns could push one of two large credits past the limit. No rota has more than 2^32 credits, so more
than that fail too.

## Releasing your program
`stet release` needs no proofs from you, whichever calls you use and whatever your members are. You can
have claims of your own, on your members' type or anywhere else. There are two limits if you ask for
proofs about the package's calls.

- Code that calls the package can say `must only panic explicitly`, but not `must not panic`. Showing
  that no call panics takes the package's claims, and Stet doesn't use those for your line.
- If a claim of yours says what a call does to a rota, such as who is left after `remove`, Stet proves
  the package's claims again for your type of member. That can take a minute, and the prover may give
  up, as it does on that example if the type has a `()` in it. Then make yours a `tested claim`, or use
  Ints or Texts as members, and keep the rest in a Map.

## What it costs
A turn looks at every present member: about 40 ns for 10 members, and 4 µs for 1,000.

The first turn after a change may have to count the credits in a new denominator, which takes several
times as long, and up to 0.5 µs more if it rounds. That also goes through the credit of members that
were removed and haven't been replaced, at about 10 ns each. It isn't needed when the denominator
already suits the new cycle length. It soon does if the same few lengths keep coming back, but only
until credit first has to be rounded. From then on, most changes of length need a new one. Until that
turn is taken, each `preview` does the same work on a copy of all the credits.

`remove` takes about 6 ns for each present member. Adding back a member that wasn't the last to go
takes about 4 ns for each one that's still out. So removing 10,000 members takes about 0.3 s.

`rename` takes about 0.3 µs, and 3 ns more for each replacement that isn't final yet. It doesn't count
as a change for the cost of turns, previews or skips.

From a fresh start, or if nobody has any credit, `skip_cycles` is immediate, whatever the weights and
the count. Otherwise, after a change, it takes turns one by one until they repeat, usually for two or
three cycles of the weights in lowest terms. That's a few milliseconds for ten members with weights in
the thousands, but seconds or more for weights in the billions, and near the limit on weights it will
never finish. Many small weights can be slow too, since each of those turns looks at every member:
10,000 members with weights of 1 to 100 took 29 s. For this, restoring a rota that has some credit
counts as a change.

Once a skip has played a cycle that left every credit as it found it, later skips are immediate until
the next change or restart, even with turns between them. Suspensions, resumptions and new weights that
are all undone before the next turn don't count as a change, and never slow a skip. Removing a member
and adding it back does count.

Saving and restoring 100,000 members, with 50,000 removed ones, takes about 0.2 s in all.

## What's proved
Here n is the most members that there have been at once. For a restored rota, it starts as the number
of credits in the save.

These rules go by the credit that the rota holds, which may have been rounded after a change. The limit
on rounding is for one rounding, and the losses of many can add up.

**Turns**
- With fixed weights from a fresh start, every member is always less than one turn from its exact
  share, and each full cycle matches the weights exactly. That holds whatever changes came before
  the first turn.
- A suspended member is never picked, and somebody is picked whenever anybody is active.
- If any turn is available, the one that's picked is available, and no available turn falls due sooner.
  All overdue turns count as due now.
- A preview equals the turns that follow, if nothing changes after it.
- Skipping cycles gives each member the turns, and leaves it the credit, that calling `next` would.

**Changes**
- Whatever changes come between two turns in a row, a member that's there for both keeps its credit,
  even if it was removed and added again, or renamed.
- Suspending, resuming and changing a weight alter nobody's credit. Adding or removing a member
  leaves the others' alone, except when it takes its own back from a newcomer that joined since the
  last turn.
- A newcomer takes the credit of the last member that was removed and hasn't come back or been
  replaced, and otherwise starts with none.
- A member that comes back has its own credit, unless its replacement is final. Credit that a newcomer
  took over isn't its own until a turn is taken, so if it leaves before then, it may come back with a
  different credit. Nobody comes back suspended.
- A rename changes nobody's weight, suspension, credit or place in the order. The turns that follow are
  those that would have followed, with the new name in place of the old, and nothing is kept under the
  old name.
- The first turn after a change starts from exactly the credits that the change left, if they have a
  common denominator that's a multiple of the cycle length and fits in an Int. Otherwise each is
  rounded toward 0, by less than n / 2^62 of a turn.
- Whatever changes are made, nobody's credit passes 1.5 * (n - 1) turns either way. A member that
  replaces another starts from that one's credit, so the limit is on their turns together. One that's
  replaced again and again may get no turns at all.

**Saves**

These are about what a save holds. Writing that as JSON and reading it back are only tested.
- What a rota saved is never refused. It gives the same members, weights, suspensions, credits, removed
  members and replacements, and the same turns follow if nothing changes.
- A save that has been read is refused just when it has a duplicate member, a negative weight, too much
  weight or impossible credit, and the reason that's given is one that applies. Otherwise the rota has
  just what the save says.
- However a save was edited or damaged, a rota that's restored from it keeps every rule here that
  doesn't need a fresh start.

**Calls**
- A change or a skip is refused only for the reasons below the table of calls, and then changes nothing.
- A rename is refused as unknown just when there's no such member, and otherwise as a duplicate just
  when the new name is taken, which it may be by a removed member.
- `status` reports the weight, suspension and credit that the rota holds, with the credit as a float.
- No call panics. That leaves out running out of memory, or of the 2^32 - 1 members that a Set holds.
  It also leaves out a member's own code for JSON, and a member that's nested too deeply for the stack.
  A negative count for `preview` or `skip_cycles` panics in your code, before the call. So test a count
  that comes from outside first, as with `Size.of(count)`.

laws.stet states the promises that take several calls, and that no call panics. The rest are claims in
turns.stet, saving.stet and ledger.stet. Some are about a *valid* rota, and it's proved that every rota
is one. The claims are proved for members that are Ints. Apart from the promises that take several
calls, they're proved for Texts too. Other kinds of member run the same code. Nothing is proved about
how long a call takes.

## What's only tested
- That cycles match the weights again after changes, and that credit comes back within one turn once
  every member is active and every removed one has been replaced.
- That the picks stay with those of a rota that never rounds. They can differ only where the rounding
  so far could decide between two members.
- That a skip is immediate when "What it costs" says so.
- That removed members don't slow down a turn, unless it's the first after a change.
- Which `Problem` a refused call fails with, other than `rename`.
- The JSON of a save: that it has the format above, that it reads back, and which texts are refused as
  `:not_a_save` or `:unknown_version`.
- That changes after a restart, and the turns after those, go exactly as they would have without it.
- That reloading as shown above does what it says. demo/reload.tests checks drawn runs of reloads.
- That a separate project can release a program that uses the package, and gets the same answers as
  from its ordinary build. slow/release.sh tries the examples above, and every call with 19 kinds of
  member, saving 16 of them, both with claims in the program and without. It's run by hand.

tests/model.tests compares every call with a plain model, for small weights. tests/exact.tests
compares picks, previews, credit and refusals with one that keeps fractions of any size, for up to 32
members and weights up to the limit. tests/restarts.tests compares a rota that's restarted with one
that isn't. test/large.stet times a large save, and the other times above were measured by hand.
