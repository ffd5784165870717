# turns
This package hands out turns among weighted members, such as requests among backends, and interleaves
them smoothly. With weights of 5 and 2, the turns go `a b a a b a a`, and nobody is ever a whole turn
ahead or behind. Members can come, go and change while it runs.

## Getting started
Add the package to your project with `stet add PATH/TO/turns lib/turns`. To try it in a new one, start
with `stet new DIR tool empty`, put this in src/main.stet, and run it with `stet run`.

```stet
import lib/turns { Rota }

fn main() {
  var backends = Rota<Text>.new()
  backends.add("a", 5)
  backends.add("b", 2)
  Console.print(backends.preview(7).join(" "))  // Prints: a b a a b a a
  Console.print(backends.next() else "nobody")  // Prints: a
  backends.suspend("a")
  Console.print(backends.next() else "nobody")  // Prints: b
}
```

A member can be a name, an id, or anything else that can be a Map's key. A Rota is an ordinary value,
so tasks that share one should keep it in a shared type. demo/main.stet is a longer program.

| Call | What it does |
|-|-|
| `add(member, weight)` | Registers a member, which goes last in the order. Its weight is 0 or more. |
| `next()` | Gives a turn, and returns whose it is, or none if nobody is active. |
| `preview(count)` | Returns whose the coming turns are, without taking them. It's empty if nobody is active. |
| `suspend(member)`, `resume(member)` | Leaves a member out for a while, and lets it back in. |
| `set_weight(member, weight)` | Changes its share from the next turn on. |
| `rename(member, name)` | Gives it a new name. |
| `remove(member)` | Takes it out. If it will return, use `suspend`, since a newcomer could take its credit. |
| `skip_cycles(count)` | Takes that many cycles of turns, and returns how many each member got. |
| `cycle_length()` | Returns the number of turns in a cycle, which is the sum of the active weights. |
| `status(member)`, `member_list()` | Return a member's weight, suspension and credit, and who the members are. |
| `save()`, `Rota<Member>.restore(text)` | Return the rota as JSON text, and make a rota from that. |

A change or a skip fails with a `Problem`, and changes nothing, if a member is unknown or added twice,
a new name is taken, a weight is negative, or the weights or the skipped turns add up to more than an
Int holds. A negative count for `preview` or `skip_cycles` panics in your code, so test a count that
comes from outside first, as with `Size.of(count)`.

## The rules
A member is *active* if it has some weight and isn't suspended. Its *credit* is its exact share of the
turns so far, less the turns that it had, and only active members have a share. Below, n is the most
members that there have been at once. In a restored rota it starts as the number of credits in the save.

**Turns**
- Only an active member is picked, and somebody is picked whenever anybody is active.
- A member's turn is *available* while its credit isn't negative, and *falls due* when its credit would
  reach 1. The available turn that falls due soonest goes next, and all overdue turns count as due now.
- With fixed weights from a fresh start, every member is always less than one turn from its exact share,
  and each full cycle matches the weights exactly. A start is fresh whatever changes came before the
  first turn.
- A preview equals the turns that follow, if nothing changes after it.
- Skipping cycles gives each member the turns, and leaves it the credit, that calling `next` would.

**Credit**
- A member that's there for two turns in a row keeps its credit, whatever changes come between them.
  Suspending, resuming and changing a weight alter nobody's.
- A removed member's credit is kept for it to come back to, until a replacement is final. Nobody comes
  back suspended.
- A newcomer *replaces* the last member that was removed and hasn't come back or been replaced, and
  takes over its credit. If there's no such member, it starts with none.
- A replacement is final once a turn is taken. Until then the credit isn't the newcomer's own, so the
  removed member takes it back if it returns, and a newcomer that leaves may come back with another.
  Adding or removing a member alters nobody else's credit in any other way.
- Nobody's credit ever passes 1.5 * (n - 1) turns either way.
- Credit is an exact fraction while it has a common denominator that's a multiple of the cycle length
  and fits in an Int. Otherwise the first turn after a change rounds each credit toward 0, by less than
  n / 2^62 of a turn. The losses of many roundings can add up, and the other rules go by what's left.

**Names**
- A renamed member keeps its weight, suspension, credit and place in the order, and its old name is
  free. The turns that follow are those that would have followed, so a rename doesn't end a fresh start.
- A rename fails with `:unknown_member` just when there's no such member, and otherwise with
  `:duplicate_member` just when the name is taken. A name is taken if another member has it, or a
  removed one whose credit is still kept, even a credit of 0. The newcomer that holds that credit may
  take the name, and then counts as that member, come back.

## What to expect after changes
The limit of one turn can't hold through changes, whatever the rule for picking. If you suspend each of
four equal members as soon as it has had a turn, the last is owed 13/12 of a turn after three turns.

Later turns even credit out, and cycles come to match the weights again. But while a removed or
inactive member holds a debt, the active ones stay owed that much between them, and while it holds
credit they stay that far ahead. If you add eight equal members, and six times take a turn and remove
the one that got it, the two that stay are each owed 1.218 turns until newcomers take the debt over.

Members that replace each other share one credit, so one of them may get no turns at all. If a stays
while b and c replace each other on every turn, all with weight 1, then c gets half of the turns and b
gets none. With `suspend` and `resume` each gets a quarter.

To free a removed member's name, add that member again, rename it to an unused name, and remove it. If
a newcomer holds its credit, these three calls take that credit back from the newcomer.

## Reloading members
To take a new list of members, change only what differs, as demo/reload.stet does.

```stet
import lib/turns { Rota }

fn reload(edit rota: Rota<Text>, list: [(Text, Int)]) {
  // A bad list is refused here, before anything has changed.
  var wanted = Rota<Text>.new()
  for (member, weight) in list { wanted.add(member, weight) }

  // Weights go down before any go up, so that they never add up to too much on the way.
  for member in rota.member_list() {
    if wanted.status(member) is some(new) {
      if rota.status(member) is some(now) and new.weight < now.weight {
        rota.set_weight(member, new.weight)
      }
    } else {
      rota.remove(member)
    }
  }

  for (member, weight) in list {
    if rota.status(member) is none {
      rota.add(member, weight)
    } else {
      rota.set_weight(member, weight)
    }
  }
}

fn main() {
  var backends = Rota<Text>.new()
  reload(edit backends, [("a", 1), ("b", 1)])
  backends.suspend("b")
  reload(edit backends, [("b", 3), ("a", 1)])
  Console.print(backends.preview(4).join(" "))  // Prints: a a a a
  backends.resume("b")
  Console.print(backends.preview(4).join(" "))  // Prints: b a b b
}
```

Members on both lists keep their credit, suspension and place in the order, and take their new weight.
Those that aren't on the new list are removed, in the order they were added, and the new ones are then
added, in the list's order. An unchanged list changes nothing, and nor does one that's refused.

There's one exception. If a reload brings back a member that was replaced since the last turn, it takes
its credit back from the newcomer, even if that newcomer stays.

## Saving and restoring
A job that starts fresh on each run would starve its light members. This one, which is demo/job.stet,
carries on from its last run. The package doesn't store the text, so if runs can overlap, have them
take a lock.

```stet
import io
import lib/turns { Rota }

fn restore_or_start() -> Rota<Text> {
  saved = io.read("rota.json") catch e {
    if e.reason is not :missing { fail e }
    var fresh = Rota<Text>.new()
    fresh.add("a", 90)
    fresh.add("b", 9)
    fresh.add("c", 1)
    return fresh
  }

  // A save that's refused stops the job, so that it isn't overwritten before it can be mended.
  Rota<Text>.restore(saved)
}

fn main() {
  var rota = restore_or_start()
  for _ in 0..10 { Console.print(rota.next() else "nobody") }
  io.save("rota.json", rota.save())
}
```

The job won't build until it's allowed to edit its save. Run `stet needs src/main.stet --fix`, or add
the line `may edit rota.json` under `limits src/main.stet` in package.stet.

`save` never fails, and changes nothing. The restored rota answers every later call as the saved one
would have, ties and rounding included. Only these two calls need members that are `Json`, and they
have to read back as they were written. A member's type can't contain itself.

This is a save of a with weight 5 and b with weight 2, after one turn. It's written on one line, but
white space and the order of fields don't matter.

```json
{"version":1,"denominator":"7","members":[
  {"member":"a","weight":"5","suspended":false,"credit":"-2"},
  {"member":"b","weight":"2","suspended":false,"credit":"2"}],"removed":[]}
```

- A member's credit is exactly `credit` / `denominator` turns.
- Weights, credits and the denominator are whole numbers in strings, since many stores read JSON
  numbers as floats. A credit has to fit in an i128, and the others in an Int. A member is written as
  its own JSON, so such a store could still round one that's a number beyond 2^53.
- `members` is in the order they were added. A newcomer whose replacement isn't final also has
  `replaces`, which names the member whose credit it holds.
- `removed` has a `member` and a `credit` for each removed member that hasn't been replaced, with the
  latest last.

You can edit a save by hand. To take a member out, move it to `removed`, as
`{"member":"b","credit":"2"}`. If you delete one that has credit, the save is refused.

`restore` takes text or bytes, and fails with a `RestoreProblem` for just these reasons. If several
apply it gives one of them, but another version always comes first.

| Reason | When |
|-|-|
| `:not_a_save` | It isn't JSON, a field is missing, unknown, repeated or of the wrong form, or a number doesn't fit. |
| `:unknown_version` | Its version is a number other than 1, whatever its other fields are. |
| `:duplicate_member` | A member is named twice, counting `removed` and `replaces`. |
| `:negative_weight` | A weight is negative. |
| `:too_much_weight` | The weights, suspended ones included, add up to more than an Int holds. |
| `:impossible_credit` | The denominator isn't positive, or the credits fail the test below. |

Take all n credits, those in `removed` included. There can be at most 2^32, and they have to add up to
0. For each k from 1 to n, the k largest have to add up to at most 1.5 * k * (n - k) * `denominator`.
So of two members, neither may be more than 1.5 turns from its share.

## What it costs
- A turn looks at every member, which takes about 40 ns for 10 members and 4 µs for 1,000.
- The first turn after a change may have to count the credits in a new denominator. That takes several
  times as long, with 10 ns more for each removed member that hasn't been replaced, and up to 0.5 µs
  more if it rounds. It soon stops being needed if the same few cycle lengths keep coming back, but once
  credit has been rounded, most changes of length need it. Until that turn, each `preview` does the same
  work on a copy.
- `remove` takes about 6 ns for each member, so removing 10,000 takes about 0.3 s. Adding back one that
  wasn't the last to go takes about 4 ns for each one that's still out.
- `rename` takes about 0.3 µs, and 3 ns more for each replacement that isn't final. It doesn't count as
  a change for the cost of other calls.
- A reload takes about 10 ms for 30,000 members, plus the cost of those that leave or come back. One in
  which 30,000 leave takes about 3.5 s, and so does one that brings them all back.
- Saving and restoring 100,000 members, with 50,000 removed ones, takes about 0.2 s in all.

`skip_cycles` is immediate from a fresh start, or if nobody has any credit. After a change, or after
restoring a rota that has some credit, it takes turns one by one until they repeat, usually for two or
three cycles of the weights in lowest terms. That's a few milliseconds for ten members with weights in
the thousands, but seconds or more for weights in the billions, and near the limit on weights it will
never finish. Many small weights can be slow too: 10,000 members with weights of 1 to 100 took 29 s.

Once a skip has played a cycle that changed no credit, later skips are immediate until the next change
or restart, even with turns between them. Suspensions, resumptions and new weights that are all undone
before the next turn never slow a skip. Removing a member and adding it back does count as a change.

## Releasing your program
`stet release` needs no proofs from you, whichever calls you use and whatever your members are. You can
have claims of your own too, but there are two limits if they're about the package's calls.

- Code that calls the package can say `must only panic explicitly`, but not `must not panic`, since Stet
  doesn't use the package's claims for that line.
- If a claim of yours says what a call does to a rota, such as who is left after `remove`, Stet proves
  the package's claims again for your type of member. That can take a minute, and the prover may give
  up, as it does on that example if the type has a `()` in it. Then make yours a `tested claim`, or use
  Ints or Texts as members, and keep the rest in a Map.

## What's proved
- Every point under "The rules" is proved.
- A change or a skip is refused only for the reasons below the table of calls, and then changes nothing.
- `status` reports the weight, suspension and credit that the rota holds, with the credit as a float.
- What a save holds is never refused. It gives the same members, weights, suspensions, credits, removed
  members and replacements, and the same turns follow if nothing changes.
- A save that has been read is refused just when one of the table's last four reasons applies, and for
  one that does. Otherwise the rota has just what the save says, and keeps every rule that doesn't need
  a fresh start, however the save was edited.
- No call panics. That leaves out running out of memory, or of the 2^32 - 1 members that a Set holds. It
  also leaves out a member's own code for JSON, and a member that's nested too deeply for the stack.

The claims are in turns.stet, saving.stet and ledger.stet, and laws.stet has those that take several
calls. They're proved for members that are Ints and, apart from those that take several calls, for
Texts. Other kinds of member run the same code. Nothing is proved about how long a call takes.

## What's only tested
- After changes, cycles match the weights again. Credit comes back within one turn once every member is
  active and every removed one has been replaced.
- The picks differ from those of a rota that never rounds only where the rounding so far could decide
  between two members.
- A skip is immediate when "What it costs" says so, and removed members slow only the first turn after a
  change. test/large.stet times a large save, and the other times were measured by hand.
- A refused call other than `rename` fails with the right `Problem`.
- A save's JSON has the format above and reads back, and the right texts are refused as `:not_a_save`
  or `:unknown_version`.
- Changes after a restart, and the turns after those, go exactly as they would have without it.
- Reloading, and freeing a removed member's name, work as described above.
- A separate project can release a program that uses the package, and gets the same answers as from its
  ordinary build. slow/release.sh, which is run by hand, tries the examples above, and every call with
  19 kinds of member, saving 16 of them, both with claims in the program and without.

tests/model.tests also compares every call with a plain model, and tests/exact.tests compares picks,
credit and refusals with a model that never rounds, for up to 32 members and weights up to the limit.
NOTES.md has the finer rules, such as those for ties.
