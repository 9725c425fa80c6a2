# Reviews

## 2027-01-09, at bca8f4c

One small bug, in the report. I found no wrong verdict, lost event or panic.

### What I tried
- 20,000 drawn routes and dated histories against a model of my own, written from README.md and
  NOTES.md, with quorums, conditions, deputies, deadlines, objections and recusal. The verdict, exit
  code, desks and their dates, stamps, lapsed stamps, objections and refused lines all agreed. A
  damaged or cut copy of each history that played, or of its route, never made it panic.
- Odd numbers, dates from the year 0 to 9999, names and texts in several scripts, invisible
  characters, line endings, a link, a folder, a full disk, and the output piped back in.
- Large input: 600,000 events took 1 s, and a dated quorum of 4,000 with deputies 2.5 s. Nesting
  works up to its limit. The slowest was 28 s, for 1,000 revisions of 1,000 parallel steps that each
  cover 1,000 fields, which no office would have.

### Bug: someone is asked to stamp again, and the report doesn't say what changed
Run `ringi --quiet` on this route and history:

    field amount: number
    field vendor: text
    people hayashi, ito, kato, mori
    route { finance: 2 of ito, kato, mori covers amount }

    submit hayashi: amount = 900, vendor = "Kite"
    object ito on vendor: "Banned"
    revise vendor = "Other"
    stamp ito
    revise amount = 9_000
    stamp kato
    stamp mori
    revise vendor = "Kite"

**The right answer** tells ito that `amount changed from 900 to 9_000 in version 3`. The sheet is
waiting for ito's stamp, which would approve 9,000, and ito last stamped 900. Rule 9 in NOTES.md
says "When I'm asked to stamp again, I'm told which of my fields changed, and in which version", and
SPEC.md says that the command shows why stamps must be collected again.

**The program** prints `ito  finance  to stamp after all` and the objection to the vendor, with no
"Stamps to collect again" section and no word of ito's lapsed stamp. Without `--quiet`, only the
History's entry for line 5 tells of it.

NOTES.md also says "Once a step has its quorum again, its other lapsed stamps are no longer listed",
which the program follows. The two rules conflict here, and I took rule 9 to win, since it must
always hold.

### For the owner to decide
README.md or NOTES.md allows each of these, and I saw each happen. Any could hurt a user. Those
marked "settled" were made ordinary rules by a ticket, and are here so that the list is whole.

1. **With recusal, some people can't draft at all.** Add `recuse drafter` to
   examples/purchase.route, and any history that sato submits exits 2. If a revision brings in such
   a step, the whole history gets no report, even when the next revision takes it off again. This is
   the open question in NOTES.md, and the ticket didn't ask for it.
2. **A stamp `for` someone can land in another step, as one's own.** Take parallel steps
   `finance: any of ito, kato covers amount` and `legal: kato covers vendor`, with
   `deputy ito for kato when away`. While kato is away, `stamp ito for kato` is refused until it
   says which step. The day after, it's accepted as ito's own approval of the amount, though ito
   may have meant legal, and it can't be taken back. Only the History remarks on it.
3. **A line that's entered twice can approve a second step.** With `section: sato` and then
   `finance: any of sato, ito`, two `stamp sato` lines approve the proposal. Writing `at` avoids it.
4. **Any edit to an objection's fields answers it.** On `2 of ito, kato, mori` with no `covers`, mori
   objects "Too dear", and the drafter adds a space to `item`. Then ito and kato approve the same
   amount, and the report below the History has no trace of the objection.
5. **A deputy's stamp can shut out the member's objection** (settled). On `mori covers amount`, mori
   objects on the vendor. The drafter changes it, mori's deputy stamps, and the drafter changes it
   back. That's APPROVED, though mori never stamped. Without recusal, the deputy may be the drafter.
6. **A drafter can get round a step through its condition** (settled). Under `if amount >= 900`,
   revising to 899 gets past an objection to the vendor, which the report still shows. Under
   `if amount >= 100`, a stamp that covers only `item` stands at 9,000,000. And "Kite" with an
   invisible character in it gets past `if vendor == "Kite"`.
7. **A `when late` deputy's objection stops the clock** (settled). Five months on, the member still
   isn't LATE, the deputy can't withdraw it, and a `when away` deputy can't act either.
8. **Two people's names can look the same.** `people` accepts `ito` beside `ito` with U+FE0F after
   it, or `葛城` beside `葛城` with a variation selector. They count as two toward a quorum, and on a
   route with recusal one can approve what the other drafted. The route file has to declare both.

## 2027-01-09, at c46eff1

A second look at the same code, where the review above didn't go. One bug, which needs one deputy
for two members of a step. The bug above is still there, since no code has changed.

### What I tried
- 3,000 drawn routes and dated histories, of which 2,752 played and the rest needed a recused
  drafter. After each line, the History's route, desks, lapses and objections agreed with the report
  for the history so far. So did the 44,000 reasons given for refusals, and `--quiet`.
- The same files with people, fields and steps named `stamp`, `when`, `recuse` and the like, and
  with comments, full-width spaces, CR LF and a byte order mark. Only the names changed.
- The 2,237 of them without `recuse drafter`, against a build from before that ticket. The reports
  and the route checks were identical.
- 20,000 drawn conditions over every kind of field, against Python's answers. All agreed.
- Files that were swapped, doubled, in Shift JIS or UTF-16, or given through pipes, closed standard
  streams, a file name that isn't UTF-8, and a limit on the output's size. Each gave a report or a
  fitting error. So did a text of 1 MB, 100,000 choices, and a dated quorum of 5,000 that lapses and
  is stamped again, which was the slowest, at 5 s.

### Bug: a deputy withdraws an objection in a seat where they may not act, and it's APPROVED
Run `ringi` on this route and history:

    field amount: number
    people hayashi, ito, kato, tanaka
    deputy tanaka for ito when late
    deputy tanaka for kato when late
    route { finance: any of ito, kato within 1 day }

    on 2027-01-11
    submit hayashi: amount = 900
    on 2027-01-13
    object tanaka for ito: "Too dear"
    stamp tanaka for ito
    stamp tanaka for kato

**The right answer** is NOT APPROVED, with the objection in ito's seat still holding. NOTES.md says
"A `when late` deputy can't withdraw their own objection", and "Only the member's stamp or a
revision ends it". The owner confirmed that rule in the ticket on recusal. Here ito hasn't stamped,
and nothing was revised. Rule 11 also lets a deputy act in ito's seat only when a line allows it.

**The program** rightly refuses line 5, with `tanaka may stand in for ito at finance only when ito
is late`. But at line 6 it prints `the objection by tanaka for ito at finance is withdrawn`, and
then `APPROVED`. The report below the History has no trace of the objection.

It's the same with `deputy tanaka for ito when away` and a plain `deputy tanaka for kato`. Tanaka
objects while ito is away, ito comes back, and `stamp tanaka for kato` clears ito's seat.

Rule 6 and README.md say, with no exception, that an objector's stamp withdraws their objection,
and the claims on `stamp` say so too. The rules conflict here. I took the one on `when late`
deputies to win, since it's the narrower one and the owner chose it last. If the owner wants
today's answer, then that line of NOTES.md is what's wrong.

### For the owner to decide
These go on from the list above. README.md or NOTES.md allows each, or could be read to, and I saw
each happen.

9. **A deputy's stamp hides a change from the member.** On `section: sato`, sato stamps 900, the
   amount goes to 9,000, and tanaka stamps for sato. Then `item` is revised. Sato is asked to stamp,
   and the report tells only of `item`, though sato last stamped 900. It follows the seat, where
   rule 9 speaks of the person.
10. **Checking a route doesn't warn of a field that only conditional steps cover.** The check of
    examples/purchase.route lists no uncovered field. Yet on a domestic purchase of 900,000, the
    drafter can change the vendor after approval, and it stays APPROVED. Only that sheet's report
    lists `vendor` as uncovered.
11. **An edit that doesn't concern a step can clear its lateness.** Take `section: sato covers item`
    and then `finance: ito covers amount within 1 day`. Seven weeks on, `item` is revised and sato
    stamps again that day. Ito is no longer LATE, and `since` is that day. If ito had objected, the
    drafter isn't asked to answer while the sheet is back at section.
12. **A `deputy` line that does nothing is accepted.** If it's written backwards, as `deputy sato
    for tanaka` where tanaka has no seat, the route is valid, and the check just lists no deputy.
13. **A route that has lost its last line can still be valid.** `recuse drafter` may come after the
    route, so a copy that's cut short there lets drafters approve their own proposals. A sheet's
    report doesn't say whether its drafter is recused.
14. **Some spellings of a name are merged, and some aren't.** Changing a payee from 神田 written with
    U+FA19, the old form of 神, to the usual form gives `no field changed`, and the stamps stand.
    The report prints the usual form for both. And `people Işık, IŞIK` is accepted as two people,
    since case isn't matched as in Turkish, with the results in 8 above.
