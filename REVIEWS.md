# Reviews

## 2027-01-06, at 0519573
**No bug found.**

### What was tried
From a separate project that added the package:
- 3,000 random runs of 120 calls, with small weights, many ties, renames, replacements and restarts.
  Every answer and save matched an exact model of the rules in README.md and NOTES.md.
- 3,000 runs with weights up to the limit, with and without a restart after every call. They matched.
- 1.5 million histories of suspensions and new weights. Cycles always matched the weights again after
  at most two, and credit came within one turn once everyone was back. 57,000 saves with edited credit
  each skipped 10^15 cycles at once.
- 200,000 saves that were cut short, doubled or edited. Each was accepted or refused as README.md says.
- Saves of 15 kinds of member, with odd and 2 MB names, in an ordinary build and a release. Also a
  million renames in a row, and a restart with a million members (0.7 s).

slow/release.sh passes. demo/job.stet carries on through a link to its save, and fails without
overwriting a save that's cut short or a link that's broken.

### For the owner to decide
Each of these is known or deliberate, but could hurt a user.
1. **A removed member's name can block a rename for good.** Add a 5 and b 2, remove b, skip a million
   cycles, restart, and rename a to b. That's refused with "that member has already been added",
   though b isn't a member, never had a turn and left no credit. The ticket refuses only a name that
   another member has. This is the open question in NOTES.md. If a newcomer holds the removed member's
   credit, the README's three calls for freeing the name also take that credit from the newcomer.
2. **The README's way to reload ends every suspension.** Add a 1 and b 1, suspend b, remove both and
   add both. The next turns are a b a b, so a backend that was taken out gets requests again.
3. **A restart, or a change that's undone, can turn an immediate skip into a long one.** With 10,000
   members of weights 1 to 100, after one turn, `skip_cycles(1)` took 0.5 ms. After a save and restore
   it took 28 s, and the next one 36 s. With weights of 1,000,000,000 and 1,000,000,001, it took 16 s
   after a turn, a suspend and a resume. NOTES.md settles this for changes, but these weights ended as
   they began, and the README's examples don't show that many small weights are enough.
4. **Two reloads with no turn between them can swap newcomers' credit.** Add a 5, b 3 and c 2, and take
   a turn. Remove a, add d 1, remove b and add e 1: d has -1/2, and e has 3/10. Remove c, d and e, and
   add them again in that order: d has 3/10, and e has -1/2. That follows from NOTES.md's rule for a
   newcomer that leaves before a turn.
5. **A reload takes time in proportion to the square of the members:** 1.2 s for 10,000 names, and
   11 s for 30,000.
6. **The README's warnings to callers are real.** Ten runs of its job at once, with no lock, gave
   90, 4 and 6 turns in place of 90, 9 and 1. A save whose member 2^53 + 1 has been rounded is accepted
   under the wrong name. A negative count for `skip_cycles` panics in the caller.

NOTES.md's examples of debt that's never paid, and of members that keep replacing each other, go as
it says. The owner has settled both.
