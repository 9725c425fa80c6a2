# ringi: the traveling approval sheet

A proposal travels along a route and collects stamps. Each stamp remembers what it approved, so a
revision sends the sheet back only to the people whose decision it affects. `ringi` plays a history
of stamps, objections and revisions, and shows whose desk the sheet is on, which stamps still stand
and why others have to be collected again.

    stet build
    tmp/main examples/purchase.route examples/laptops.history           # each event, then the sheet
    tmp/main --quiet examples/purchase.route examples/laptops.history   # just the sheet
    tmp/main examples/purchase.route                                    # check a route
    tmp/main examples/ringisho.route examples/ringisho.history          # Japanese names

Either file may be `-` for standard input, but not both. The exit code is 0 if every event was
played, whether or not the proposal is approved, 1 if some were refused, 2 for input that can't be
read, and 3 if output was lost. The first example ends like this, and examples/laptops.out has all
of it.

    Route: section -> (finance & legal) -> president
      section    complete  1 of 1
      finance    open      1 of 2
      legal      complete  1 of 1
      president  later     0 of 1

    On the desk of
      ito   finance  to stamp
      kato  finance  to stamp

    Stamps that stand
      section  tanaka for sato  version 1  item = "Laptops", delivery = 2027-04-01
      finance  mori             version 2  amount = 1_050_000
      legal    abe              version 1  vendor = "Kite Ltd", overseas = yes

    Stamps to collect again
      finance  ito  version 1  amount changed from 900_000 to 1_050_000 in version 2

## Routes

    # How a purchase gets approved.
    field item: text
    field amount: number
    field vendor: text
    field overseas: flag
    field delivery: date

    people hayashi, sato, tanaka, ito, kato, mori, abe, yamada

    deputy tanaka for sato
    deputy ito for kato at finance

    route {
      section: sato covers item, delivery
      parallel {
        finance: 2 of ito, kato, mori covers amount
        if overseas {
          legal: abe covers vendor, overseas
        }
      }
      if amount >= 1_000_000 {
        president: yamada
      }
    }

| Write | For |
|-|-|
| `field NAME: KIND` | A field. KIND is `text`, `number` (whole), `date`, `flag` (`yes` or `no`) or `one of "a", "b"`, with at least two different choices. |
| `people A, B` | Everyone who drafts, stamps or stands in. Declare fields and people before you use them. |
| `deputy A for B` | A may stamp and object for B. Add `at STEP, STEP` to limit where, and then a `when` (see below) to limit when. |
| `recuse drafter` | Keeps drafters from approving their own proposals (see below). It may come before or after the route. |
| `STEP: A` | A step that one person stamps. |
| `STEP: 2 of A, B, C` | A quorum. There are also `any of` and `all of`. |
| `… covers F, G` | The fields that the step's stamps approve. Without it, or with `covers all`, they cover every field. |
| `parallel { … }` | Parts that get the sheet at the same time. All of them have to finish. |
| `sequence { … }` | Parts that get it in turn. The bodies of `route`, `if` and `else` are sequences too. |
| `if … { … } else if … { … } else { … }` | Parts that only some versions need. |

A condition is a flag, or compares a field with a value or with another field of its kind, by `==`
or `!=`, and for numbers and dates by `<`, `<=`, `>` or `>=`. Combine them with `not`, `and`, `or`
and parentheses.

Use `one of` rather than `text` for a field that a condition tests. Texts are compared exactly, so
"kite", or "Kite" with an invisible character in it, gets past `if vendor == "Kite"`. With `one of`,
a value that isn't among the choices is an error.

A field that no step on a version's route covers can be revised without asking anyone. So checking a
route lists the `Fields that no step on the route covers`, and ends with the `Fields that some ways
through the route don't cover`, which above are `vendor` and `overseas`. That's judged by the route's
shape: each `if` may go either way, whatever its condition. So a field that's covered under `if
overseas` and again under `if not overseas` is still listed, and isn't if you write `else`.

## Histories

    submit hayashi: item = "Laptops", amount = 900_000, vendor = "Kite Ltd",
      overseas = yes, delivery = 2027-04-01
    stamp tanaka for sato
    stamp abe
    stamp ito
    object mori: "Warranty is missing from the price"
    revise amount = 1_050_000
    stamp mori

| Write | For |
|-|-|
| `submit A: F = VALUE, …` | The first line, in which the drafter gives every field a value. |
| `stamp A` | A stamp. A deputy adds `for B`, and someone who has the sheet at several steps then adds `at STEP`. |
| `object A: "reason"` | An objection to the fields that the step covers. It takes `for` and `at` too, and then `on F, G` to name its own fields. |
| `revise F = VALUE, …` | A new version by the drafter. The route is worked out again. |

An objection holds up its step, and puts the sheet on the drafter's desk too. It remembers the values
that its fields had. A change to any of them answers it, and then the report leaves it out and it
hinders nobody. It holds again after any revision that leaves all of its fields with those values
and no stamp in its seat, even if its step is off the route or the sheet had been approved.

While an objection holds, the objector can withdraw it for good by stamping after all. A stamp
doesn't withdraw one that's answered, so stamping 800 doesn't take back an objection to 900. A
deputy's stamp withdraws their objection in another seat of that step only if their `when` allows
them that seat just before the stamp. Otherwise the stamp counts, and the objection holds.

There's one limit: if an objection is about a field that its step doesn't cover, a stamp that stands
in its seat keeps it from coming back, since changing that field back doesn't lapse the stamp.

A member's own lapsed stamp is remembered until they stamp that step again themselves, and a
deputy's until anyone stamps in that seat. So a seat may have two rows under "Stamps to collect
again", in the order in which they lapsed. Neither is listed while a stamp stands in that seat. At a
step that has its quorum, only the lapsed stamps of seats where an objection holds are listed.

A stamp or an objection from someone who doesn't have the sheet is refused and changes nothing, and
the history goes on.

Both files are UTF-8, with a statement on each line. A line may go on after a comma, and `#` begins a
comment. In a text, write `\"` and `\\` for a quote and a backslash. NOTES.md has the finer rules.

## Dates, deadlines and absences

A history is dated if it begins with `on DATE`, just before `submit`. An undated one can't use the
three lines below, shows no dates, and has nobody who is away or late.

| In a history | For |
|-|-|
| `on DATE` | The current day, which can't go back. Events may happen on any day. |
| `away A until DATE` | An absence through that day, which can't have passed. It replaces any earlier one. Someone who's away may still act, and stays away. |
| `back A` | The end of any absence. |

| In a route | For |
|-|-|
| `STEP: … within 3 days` | A deadline of 1 to 365 working days, at the end of a step. `day` will do too. |
| `holidays DATE, DATE` | Days off, on any number of lines. Working days are Monday to Friday, less these. |
| `deputy … when away` | A deputy who may stamp or object only while the member is away. There are also `when late`, for a member who is LATE at that step, and `when away or late`. Lines for the same pair add up. |

A deputy who is a member of the step fills their own seat there, whatever the `when`. But a `for`
line with no `at` is refused if it would do that, and only a `when` keeps it from fitting another
open step too. The reason names all those steps: `say which step, with 'at finance' or 'at legal'`.

In a dated history each stamp has its day. The verdict has the day on which the current version
became approved, or else the current day, and the desks say whom to chase:

    On the desk of
      kato  finance  to stamp  since 2027-04-28, due 2027-05-07
      mori  finance  to stamp  since 2027-04-28, due 2027-05-07, away until 2027-05-12
      abe   legal    to stamp  since 2027-04-28, due 2027-04-30, LATE

`since` is the day from which that person has had that task at that step without a break. A revision
that changes a field that the step covers also restarts its `to stamp` rows. With `within N days`,
those rows are due on the Nth working day after `since`, and LATE from the next calendar day. The
drafter's answers and `to stamp after all` are never due, and an absence moves no date.

## Recusing the drafter

On a route with the line `recuse drafter`, the drafter may not stamp or object, in their own seat or
as a deputy, and nobody may do so for them. A `stamp` or `object` line that names them, as its person
or after `for`, is refused with `ito is the drafter, and is recused`. The sheet never goes to them
for a stamp, and they aren't shown as anyone's deputy. They still revise, and are asked to answer
objections. Checking such a route prints `The drafter is recused.`

Quorums don't change, so when ito drafts, `2 of ito, kato, mori` needs both kato and mori. A step
such as `finance: ito` or `all of ito, kato` could then never be complete. So a `submit` or a
`revise` that puts one on the route is an error, exit 2, and nothing is played:

    ringi: pens.history:1:1: finance can't have its quorum without ito, who is the drafter, and is recused

To let ito draft such a proposal, give that step a member to spare, as in `any of ito, kato`. A
deputy doesn't help.

## What's proved, and what's tested

These rules are proved for any route and any history. They're about the sheet that the program works
out. Reading the two files and printing the report are only tested, as the next list says.

- **The route.** Each version's route has exactly the steps that its conditions call for. A step on
  it is open exactly when it's incomplete and the steps before it are complete.
- **Coverage.** A field that a route's check finds to be covered on every way through is covered by
  a step on each version's route. It's only tested that the check finds all such fields.
- **Approval.** A version is approved exactly when every step on its route has its quorum and no
  objection that holds, and never without a stamp. The report says APPROVED only then.
- **The history.** Each event is played once and in order, and each refused one is recorded with its
  line. Each field has the last value that the history gave it. Each stamp that stands comes from a
  `stamp` line by that person, and none of its fields has changed since.
- **Lapses.** A revision lapses a step's stamps exactly when it changes a field that they cover. The
  sheet remembers each lapsed stamp, and the version that lapsed it: a member's until they stamp
  that step again themselves, and a deputy's until anyone stamps in that seat. Those to collect
  again at a step are exactly the ones in seats whose stamps would help there, so they include the
  last stamp of any member who is asked for another. Printing them, with their changes and only for
  steps on the route, is only tested.
- **Counting.** No person and no seat counts twice at a step, and only members and their deputies
  have stamps. A member fills their own seat, and any other deputy fills the one that they named.
- **Turns.** A stamp or an objection is accepted exactly when its line fits just one open step, and
  names no recused drafter. It fits where its person may act now, for themselves or for the member
  named by `for`, in a free seat. With `at`, only that step counts. If the line would fill its
  person's own seat, steps that only a `when` rules out count too. So who is away or late never
  decides whether a line fills its person's own seat. An accepted line changes the stamps and
  objections of no other step, and a refused one changes nothing.
- **Recusal.** On a route that recuses the drafter, no stamp or objection is theirs or in their seat,
  and they're never asked to stamp. On any other route, nobody is recused.
- **Deputies.** A deputy stamps or objects in a member's seat only at a time that their `when` allows
  at that step. Several lines for the same pair add up, and allow nothing more.
- **Objections.** An objection keeps its objector's name, its reason and the values objected to, and
  removes no stamp. It holds exactly when its fields have those values and its seat has no stamp,
  and its step is never complete while it holds. It ends for good exactly when that step is stamped
  while it holds, by the member whose seat it's in, or by the objector at a moment when they may act
  in that seat. A step keeps its objections in the order in which they were first made.
- **Desks.** The sheet waits for exactly the members whose stamps would help at an open step, and for
  the drafter where an open step has an objection to a field. Until it's approved, it waits for at
  least one member, whose stamp `at` that step would be accepted.
- **Days.** The current day and each absence are the last that the history gave, and a stamp gets the
  current day. Passing days, absences and returns never change a stamp, an objection, the day on
  which a task began or whether the proposal is approved.
- **Deadlines.** A task keeps its `since` day while it stays on the desk, except that `to stamp`
  starts again when a field that the step covers changes. Someone is late exactly when all of the
  step's working days have gone by since their `to stamp` began.

These are only tested:

- **Reading the two files.** That includes how conditions group, what a step covers, which steps get
  a `deputy` line, whether the route recuses the drafter, and that dates never go back. It also
  includes refusing one name in two cases or widths, and a field with one choice. The proofs take
  different names to be different people, and every field to be one that can be revised.
- **All that's printed, apart from APPROVED or NOT APPROVED.** That includes the History, which rows
  a section has, their dates and LATE, the changes that a lapse tells of, and the reason shown for a
  refusal. The functions that find a refusal's reason are proved to find a true one, but not that
  it's the one shown. It also includes that reports are unchanged without `recuse drafter`.
- **The exit codes,** and that no input makes the program panic.
- **The calendar.** The proofs count days by number, so it's only tested that their weekends fall on
  Saturday and Sunday.

The proofs also rely on three checks that run every time, and reject input with exit code 2. It's
only tested that they reject nothing more than this:

- A quorum whose members aren't all different, or are too few to meet it.
- A route that has a way through it with no step.
- A version with a step on its route that needs a recused drafter for its quorum.

Besides examples, the tests compare the History and the report with a plain model's, on generated
routes and histories that have every form of step, deputy and condition, with and without dates and
recusal. Only the examples check the wording of most refusals, the order of an event's lines in the
History, the route's arrows and parentheses, and free texts. Other generated tests check that each
member who is asked to stamp is told of every field that differs from their own last stamp, and that
a route's check warns of just the fields that some way through it leaves uncovered. Scripts run the
built program on 1,000 steps with 20,000 revisions, on thousands of objections, on one deputy for
1,000 members, on a route with 800 conditions, and on a century of holidays.
