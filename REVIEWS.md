# Reviews

## 2027-01-09, at bca8f4c

One small bug, in the report. I found no wrong verdict, lost event or panic.

### What I tried
- 20,000 drawn routes and dated histories against a model of my own, written from README.md and
  NOTES.md, with quorums, conditions, deputies, deadlines, objections and recusal. The verdict, exit
  code, desks and their dates, stamps, lapsed stamps, objections and refused lines all agreed. A
  damaged or cut copy of each history that played, or of its route, never made it panic.
- Odd numbers, dates from the year 0 to 9999, names and texts in several scripts, invisible
  characters, line endings, a link, a folder, a full disk, and the output piped back in.
- Large input: 600,000 events took 1 s, and a dated quorum of 4,000 with deputies 2.5 s. Nesting
  works up to its limit. The slowest was 28 s, for 1,000 revisions of 1,000 parallel steps that each
  cover 1,000 fields, which no office would have.

### Bug: someone is asked to stamp again, and the report doesn't say what changed
Run `ringi --quiet` on this route and history:

    field amount: number
    field vendor: text
    people hayashi, ito, kato, mori
    route { finance: 2 of ito, kato, mori covers amount }

    submit hayashi: amount = 900, vendor = "Kite"
    object ito on vendor: "Banned"
    revise vendor = "Other"
    stamp ito
    revise amount = 9_000
    stamp kato
    stamp mori
    revise vendor = "Kite"

**The right answer** tells ito that `amount changed from 900 to 9_000 in version 3`. The sheet is
waiting for ito's stamp, which would approve 9,000, and ito last stamped 900. Rule 9 in NOTES.md
says "When I'm asked to stamp again, I'm told which of my fields changed, and in which version", and
SPEC.md says that the command shows why stamps must be collected again.

**The program** prints `ito  finance  to stamp after all` and the objection to the vendor, with no
"Stamps to collect again" section and no word of ito's lapsed stamp. Without `--quiet`, only the
History's entry for line 5 tells of it.

NOTES.md also says "Once a step has its quorum again, its other lapsed stamps are no longer listed",
which the program follows. The two rules conflict here, and I took rule 9 to win, since it must
always hold.

### For the owner to decide
README.md or NOTES.md allows each of these, and I saw each happen. Any could hurt a user. Those
marked "settled" were made ordinary rules by a ticket, and are here so that the list is whole.

1. **With recusal, some people can't draft at all.** Add `recuse drafter` to
   examples/purchase.route, and any history that sato submits exits 2. If a revision brings in such
   a step, the whole history gets no report, even when the next revision takes it off again. This is
   the open question in NOTES.md, and the ticket didn't ask for it.
2. **A stamp `for` someone can land in another step, as one's own.** Take parallel steps
   `finance: any of ito, kato covers amount` and `legal: kato covers vendor`, with
   `deputy ito for kato when away`. While kato is away, `stamp ito for kato` is refused until it
   says which step. The day after, it's accepted as ito's own approval of the amount, though ito
   may have meant legal, and it can't be taken back. Only the History remarks on it.
3. **A line that's entered twice can approve a second step.** With `section: sato` and then
   `finance: any of sato, ito`, two `stamp sato` lines approve the proposal. Writing `at` avoids it.
4. **Any edit to an objection's fields answers it.** On `2 of ito, kato, mori` with no `covers`, mori
   objects "Too dear", and the drafter adds a space to `item`. Then ito and kato approve the same
   amount, and the report below the History has no trace of the objection.
5. **A deputy's stamp can shut out the member's objection** (settled). On `mori covers amount`, mori
   objects on the vendor. The drafter changes it, mori's deputy stamps, and the drafter changes it
   back. That's APPROVED, though mori never stamped. Without recusal, the deputy may be the drafter.
6. **A drafter can get round a step through its condition** (settled). Under `if amount >= 900`,
   revising to 899 gets past an objection to the vendor, which the report still shows. Under
   `if amount >= 100`, a stamp that covers only `item` stands at 9,000,000. And "Kite" with an
   invisible character in it gets past `if vendor == "Kite"`.
7. **A `when late` deputy's objection stops the clock** (settled). Five months on, the member still
   isn't LATE, the deputy can't withdraw it, and a `when away` deputy can't act either.
8. **Two people's names can look the same.** `people` accepts `ito` beside `ito` with U+FE0F after
   it, or `葛城` beside `葛城` with a variation selector. They count as two toward a quorum, and on a
   route with recusal one can approve what the other drafted. The route file has to declare both.
