# Notes

## Open questions
- Should a retreat that's nearly done be finished before a long freeze, ahead of one that's due sooner but
  can't be finished? Today the earlier due date goes first, so both can be left unfinished, and a batch can be
  weeks late in spite of rule 5.

## Rules that must always hold
1. Conversions never read and write more in a day than the daily allowance.
2. A batch keeps its old parity until all of the new parity has been written.
3. What's decided for a day depends only on failures from earlier days.
4. A batch with too little history is never moved to weaker protection.
5. A batch whose wear-out could be foreseen is back on narrower stripes before it needs them. For a
   small batch that's only likely, since its counts can hide a climb. Freezes are known in advance, so
   they're no excuse, though a forecast that worsens just before a long one can still leave a batch late.
6. The report is honest: it counts every day below the target, and every byte that's moved or stored.
7. A retreat that begins due at once is always to the narrowest stripe.
8. No byte is moved toward a stripe that has more pieces than the batch has working drives that morning.
9. Following `plan` every morning from a batch's arrival, for every batch, gives exactly replay's
   conversions and daily traffic.
10. Whatever the stripe lines say, plan's orders stay within the allowance, keep old parity until the new
    is complete, and move no byte toward weaker protection on too little history, or toward a stripe that
    doesn't fit.
11. No conversion begins or moves a byte on a frozen day, not even one that's due at once.
12. The rules for freezes change no answer for a file that has no freeze line.
13. No byte moves toward a wider stripe that the batch is failing too fast for that morning.
14. Without `rates`, every day whose own count is plainly too high for its stripe is counted below the target.

## Other rules
- The protection target is the chance of loss that the narrowest stripe has at a given yearly failure
  rate. A wider stripe meets it only at a lower rate.
- Too little history is under 90 days in service, or under 1,000 drive-years, for a batch of any size.
- Replacement parity is complete when all of the batch's has been written. Old parity is released by
  whole batches.
- Wear-out could be foreseen if it climbs no faster than `--surprise`, which is 3% a year by default.
- The forecast's shortest window is 8 days, so a jump can take days or weeks to start a retreat.
- A batch that's failing too fast for a widening is judged against the width that it would get today, after
  the widenings ahead of it. If that widening hasn't begun, no time is kept for its way back.
- In a replay, every batch arrives on the narrowest stripe. Space saved is measured against staying
  there, and counts unfinished parity as used.
- Failed drives aren't replaced, and the batch's data stays the same size. Repair traffic isn't
  charged to the allowance.
- New parity protects a batch from the day after it's finished.
- A day is also below the target if the batch has fewer working drives than its stripe has pieces.
- Hindsight takes each count as that day's own failures, so a log that puts a week's failures on one day can
  show that day below target.
- The estimate passes a day if its rate is no more than the stripe stands. So a day with a plain burst is
  judged at its own rate even if it also has too few drives.
- The summary counts a day once, however many batches were below the target, and leaves out days on
  which no batch was in service.
- The planner doesn't know when a batch will retire, so a conversion may be left unfinished.
- A batch also goes back to narrower stripes before it's expected to have too few drives for its own.
- Retreats that are due at once, begun or not, get the allowance first, in order of danger divided by
  bytes left to move. Danger is the forecast's ceiling over the rate that the batch's width can stand,
  to the power of the parity pieces plus one. One that's interrupted keeps its progress.
- Other retreats follow, earliest due first. Any tie goes to the batch whose ceiling is highest against
  what its width can stand, then to the earlier arrival, and then to the first in the file.
- A retreat that has begun keeps its goal, even if another has to follow, since finishing gets the data
  off its weakest stripes soonest. A widening is abandoned if the forecast worsens.
- The one exception is a morning with too few drives for the new stripe. Then a retreat or a widening is
  dropped, its unfinished parity is freed, and its note is `abandoned: too few drives`, whatever the
  forecast. A retreat may begin that same day if the narrowest stripe still fits.
- A batch that even the narrowest stripe doesn't fit keeps its width, and no allowance is held back for
  it. Its days count as below the target.
- A batch isn't widened while its rate is climbing, within 180 days of a change of width, or to save
  less than a tenth of its parity. A new width has to be expected to last for 120 days.
- A few quiet weeks aren't enough to widen a batch. Its last 256 days, or the later half of a shorter
  life, have to support the new width too.
- "Due in" in the calendar is the forecast on the day that the conversion started.
- Pieces are 1 MB, and a partly filled stripe has all of its parity. Units are powers of 1,000, unless
  they're written as in TiB.
- A batch has at most a billion drives and 1000PB of data, which keeps byte counts exact. So 1EB of
  data is accepted, and 1EiB isn't. Any other size has to be under 8EiB. EB and EiB need their B.

## Rules for freezes
- The planner counts on no allowance from a frozen day, so a retreat starts early enough to work around
  the freezes ahead. Its week to spare is seven days that aren't frozen.
- A width is only chosen if the batch can reach it, hold it for 120 days and leave it with that week to
  spare, working only on days that aren't frozen.
- On a frozen day, a conversion is only abandoned if it would be with no freezes. On any other, a widening
  is also abandoned if the freezes ahead leave no time to come back with that week to spare, and its note
  is the usual `abandoned: the forecast worsened`.
- A conversion that's dropped on a frozen day frees its parity that day. Its replacement waits.

## Rules for `plan`
- A batch has at most one stripe line, with its parts in the order width, `since`, `to … done …`. Replay
  checks only its form, so it accepts any whole number as a width, and `done 0`.
- Plan ignores `rates` and retired batches, though their lines still have to be valid.
- Plan never guesses. It exits with 1 if no batch is in service, and names a batch that has no stripe
  line, counts that stop early, a width that isn't in `--widths`, a `to` that's its present width, a
  `since` before its arrival or after yesterday, or a `done` that's 0 or not less than the price.
- A batch with no counts is refused, even on the day that it arrives. Leaving it out until the next
  morning changes no order, since replay has no work for it on its first day.
- Orders are decided by replay's rules, ties included, and listed in file order. A dropped conversion
  comes before its replacement. Notes go by this morning's forecast, and one that's kept but gets nothing
  is `paused`.
- A stated widening with too little history is dropped, and takes no allowance. The reasons for a drop
  rank as too few drives, too little history, and then a worsened forecast.
- A batch that's already wide with too little history retreats when its forecast says.
- `since` starts the 180 days' rest, and a batch without one isn't resting. Finishing a conversion sets it
  to today, and nothing else changes it.
- Among the retreats ahead, one begins on what another leaves of a day's allowance. A retreat is in time
  if it ends before its due date, so one that's due at once is always late.
- A batch on the narrowest stripe is listed as `too few drives` or `failing too fast` even on a frozen day, or
  with a widening under way.
- The retreats ahead move nothing on frozen days. `start by` is never a frozen day: if it has passed, it's
  the first day from today that isn't frozen. Lateness is in calendar days.
- A retreat that has only frozen days before it's due is late at any allowance, like one that's due at once.
  `allowance needed` lets those be late, and is `none` if there's no other retreat.
- A date after the year 9999 is printed with a five-digit year.
