# Reviews

## 2027-01-06, at 0519573
**No bug found.**

### What was tried
From a separate project that added the package:
- 3,000 random runs of 120 calls, with small weights, many ties, renames, replacements and restarts.
  Every answer and save matched an exact model of the rules in README.md and NOTES.md.
- 3,000 runs with weights up to the limit, with and without a restart after every call. They matched.
- 1.5 million histories of suspensions and new weights. Cycles always matched the weights again after
  at most two, and credit came within one turn once everyone was back. 57,000 saves with edited credit
  each skipped 10^15 cycles at once.
- 200,000 saves that were cut short, doubled or edited. Each was accepted or refused as README.md says.
- Saves of 15 kinds of member, with odd and 2 MB names, in an ordinary build and a release. Also a
  million renames in a row, and a restart with a million members (0.7 s).

slow/release.sh passes. demo/job.stet carries on through a link to its save, and fails without
overwriting a save that's cut short or a link that's broken.

### For the owner to decide
Each of these is known or deliberate, but could hurt a user.
1. **A removed member's name can block a rename for good.** Add a 5 and b 2, remove b, skip a million
   cycles, restart, and rename a to b. That's refused with "that member has already been added",
   though b isn't a member, never had a turn and left no credit. The ticket refuses only a name that
   another member has. This is the open question in NOTES.md. If a newcomer holds the removed member's
   credit, the README's three calls for freeing the name also take that credit from the newcomer.
2. **The README's way to reload ends every suspension.** Add a 1 and b 1, suspend b, remove both and
   add both. The next turns are a b a b, so a backend that was taken out gets requests again.
3. **A restart, or a change that's undone, can turn an immediate skip into a long one.** With 10,000
   members of weights 1 to 100, after one turn, `skip_cycles(1)` took 0.5 ms. After a save and restore
   it took 28 s, and the next one 36 s. With weights of 1,000,000,000 and 1,000,000,001, it took 16 s
   after a turn, a suspend and a resume. NOTES.md settles this for changes, but these weights ended as
   they began, and the README's examples don't show that many small weights are enough.
4. **Two reloads with no turn between them can swap newcomers' credit.** Add a 5, b 3 and c 2, and take
   a turn. Remove a, add d 1, remove b and add e 1: d has -1/2, and e has 3/10. Remove c, d and e, and
   add them again in that order: d has 3/10, and e has -1/2. That follows from NOTES.md's rule for a
   newcomer that leaves before a turn.
5. **A reload takes time in proportion to the square of the members:** 1.2 s for 10,000 names, and
   11 s for 30,000.
6. **The README's warnings to callers are real.** Ten runs of its job at once, with no lock, gave
   90, 4 and 6 turns in place of 90, 9 and 1. A save whose member 2^53 + 1 has been rounded is accepted
   under the wrong name. A negative count for `skip_cycles` panics in the caller.

NOTES.md's examples of debt that's never paid, and of members that keep replacing each other, go as
it says. The owner has settled both.

## 2027-01-06, second review, at b846154
**One bug found.** It stops a caller's release. No wrong turn, credit or save was found.

### Bug: a caller that has a claim can't be released with some kinds of member
Make a project with `stet new DIR tool empty`, add the package, and put this in src/main.stet:

```stet
import lib/turns { Rota }

type Backend { host: Text, port: Int }
  claim @port > 0

fn main() {
  var rota = Rota<Backend?>.new()
  rota.add(Backend { host: "a", port: 80 }, 5)
  rota.add(none, 2)
  Console.print("{rota.cycle_length()}")
}
```

**The right answer:** `stet release` passes, and the program prints 7, as its ordinary build does.
That's rule 13 in NOTES.md. README.md says that a release needs no proofs "whatever your members are",
and the only types that it says can fail beside a caller's claim are those that have a `()` in them.

**What happened:** `release: FAILED: the claim at deps/lib.turns/turns.stet:420 isn't proved.` It fails
with `--fresh` too, and after `stet prove --thorough`. It passes without the claim, with
`where port > 0` in its place, or with members that are plain `Backend`s.

Releases also fail at that line with members of `[Backend; 2]`, and with `[Text; 2]` in a program whose
only claim is on a record that has nothing to do with the rota: it builds a `type Limit { n: Int }`
that has `claim @n > 0`. Both pass without the claim. More than 25 other member types passed beside a
claim, including Text, tuples, records, variants, `Text?` and `[u8; 4]`.

### What else was tried
From separate projects that added the package:
- Four cores shared a rota through a locked port for a million turns, amid previews, restarts, skips
  and changes that were undone. Weights of 90, 9 and 1 got exactly their shares. That caller said
  `must only panic explicitly`, and was released.
- Saves with removed members and replacements, both as written and indented, for 15 kinds of member.
  They included addresses, UUIDs, far-off Moments, Decimals, i128s, tagged variants and records with
  defaults. All read back, in an ordinary build and a release, and so did a name that's itself a save.
- 400,000 random calls with weights up to 2^62 gave the same answers in a program and in a library for
  Python. Libraries for JavaScript and Wasm build, but weren't run.
- Nine million replacements in a rota of ten didn't slow it, and left a save of under 1 KB. A rota
  that had shrunk from a million members to ten still took only microseconds for a call.

A copy of the rule for picking, in C, was run from 450 million random states with 3 to 24 members.
Cycles always matched the weights again after at most five, so no skip was found that never settles.

### For the owner to decide
The six above still stand. These two are also in README.md, but could hurt a user.
1. **A member type with a `()` in it can't be released beside a claim, even an unrelated one.** With
   members of `(Int, ())` and the `Limit` above, the release fails at turns.stet:75.
2. **Deleting a member from a save by hand gets the save refused,** unless its credit was 0. Delete b
   from the README's save, and `restore` says only "the save's credit is impossible". README.md invites
   edits and gives the test, but doesn't say to move such a member to `removed`.
