# Notes

## Rules that must always hold
1. A proposal is approved exactly when every step on the route for its current version is complete, and never without a stamp.
2. My stamp lapses when a field that it covers changes, and survives every other edit. So it never counts for a value that I didn't see, and I'm not asked again for an edit that doesn't concern me.
3. One person counts once toward a quorum, even as a deputy, and so does one seat.
4. Only I or my deputy can stamp for me, and only when the sheet has reached my step. A deputy stamps, objects or withdraws an objection in my seat only at a moment when one of their `deputy` lines allows it.
5. Whether a `for` line fills my own seat never depends on who is away or late.
6. Nobody stamps over my objection. It holds until a field that it's about changes, which answers it, or until a stamp withdraws it: mine, while I may act in its seat, or that of the member that I stood in for. My step is never complete on the values that I objected to, unless a stamp withdrew the objection while it held, or a stamp stands in its seat.
7. A sheet that isn't approved is always on the desk of someone who can stamp it, and everyone that it waits for is shown.
8. When I'm asked to stamp a step again, I'm told of each of its fields that differs from what I myself last stamped there, and in which version it changed.
9. I'm never late until the sheet has been on my desk, with my fields unchanged, for all of my step's working days.
10. Passing days, absences and returns never change a stamp, an objection or whether the proposal is approved. So a deputy's stamp or objection stands after the member is back or no longer late.
11. On a route that recuses the drafter, no stamp by me or in my seat counts toward my own proposal.

## Other rules
- A step that's off the route keeps its stamps and objections in case it comes back. Its stamps still lapse if their fields change meanwhile. Its objections are shown, but block no version until the step is back, so a drafter can get past an objector by changing only a field in the condition.
- A stamp covers the fields in the conditions that lead to its step only if the step covers them. Under `if amount >= 100`, a stamp that covers just `item` stands when the amount goes up to 9,000,000.
- A revision that changes no value still makes a new version, and lapses nothing.
- One person may stamp several steps, with an event for each.
- No stamp can be taken back, so a member can't stamp or object while their deputy's stamp stands.
- If a line fits several steps, its refusal names just those, and not one that a `when` rules out.
- A deputy's deputy may not act for the member.
- A `deputy` line without `at` is accepted even if its member has no seat, and then does nothing.
- A deputy who has stamped in another seat, and so left their objection holding, can't withdraw it while that stamp stands, even if the member is away again. They count once.
- A `when late` deputy can't withdraw their own objection. It turns the member's task into `to stamp after all`, which is never due, so the member is no longer late. Only the member's stamp or a revision ends it.
- If a proposal has no fields, an objection doesn't put the sheet on the drafter's desk, since only a stamp can end it.
- A step that needs a recused drafter for its quorum is an error as soon as it's on a version's route, even if the sheet hasn't reached it, or a later revision takes it off again. It does no harm while it's off the route.
- A step's objections are listed in the order in which they were first made.
- The History tells of objections that hold again after a revision's lapses and answers, and before its route: by step in the route file's order, and then as first made.
- A lapse gives the revision that caused it. If its fields have changed again, it goes on to their current values, each with the last version that changed it.
- It's the member who is asked to stamp. A deputy who is shown beside them isn't told what changed since their own stamp, once anyone has stamped in that seat after it.
- A task that leaves a desk and comes back starts again, even on the same day. `to stamp` and `to stamp after all` are different tasks. A revision doesn't restart `to stamp after all` or the drafter's answer, so long as some objection keeps that row on the desk.
- An approved proposal that's revised, and approved at once, is approved on the day of that revision.
- A due date after 9999-12-31 is shown with a five-digit year.
- Only one `on` may come before `submit`. Later ones may repeat the current day, an absence may end on it, and `back` may name someone who isn't away.
- A holiday may be listed twice or fall on a weekend, and `holidays` may come before or after the route.
- `day` and `days` go with any number, but `when away or late` has to be in that order.
- Every way through a route needs a step. That is judged by its shape, so write `else` and not two opposite conditions.
- Two `one of` fields can be compared only if they have the same choices, in any order.
- An undeclared name or a value of the wrong kind is an error in the file, and then nothing is played.
- A line ends with LF or CR LF. It's an error for a comment to go on after another kind of line break, such as a lone CR or U+2028.
- A name begins with a letter in any script, and may go on with the digits 0 to 9 and ０ to ９, the middle dots ・ and ･, `_` and `-`. Numbers and dates take only 0 to 9.
- A name has to be written as it was declared. Two people's names differ only in case or width, and so are refused, if they're equal in Unicode's form NFKC, ignoring case.
- These words can't be names: all, and, any, at, covers, else, for, if, no, not, of, on, or, parallel, sequence, yes.
- Texts are put in Unicode's normal form C before they're compared.
- A text can't hold a control character, and a number has to fit in 64 bits.
- Blocks, `else if` chains and conditions can nest about 500 deep.
