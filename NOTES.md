# Notes

## Rules that must always hold
Rules 1 to 8 hold in a replay, and in a plan whatever its stripe lines say.

1. Conversions never read and write more in a day than the daily allowance.
2. A batch keeps its old parity until all of the new parity has been written.
3. What's decided for a day depends only on failures from earlier days.
4. No byte moves toward weaker protection for a batch with too little history.
5. No byte moves toward a stripe that has more pieces than the batch has working drives that morning.
6. No byte moves toward a wider stripe that the batch is failing too fast for that morning.
7. No conversion begins or moves a byte on a frozen day, not even one that's due at once.
8. A retreat that begins due at once is always to the narrowest stripe.
9. A batch whose wear-out could be foreseen, because it climbs no faster than `--surprise`, is back on
   narrower stripes before it needs them. For a small batch that's only likely, since its counts can hide
   a climb. Freezes are known in advance, so they're no excuse, though a forecast that worsens just before
   a long one can still leave a batch late.
10. The report is honest: it counts every byte that's moved or stored, and every day below the target.
    Without `rates`, that includes every day whose own count is plainly too high for its stripe.
11. Following `plan` every morning from a batch's arrival, for every batch, gives exactly replay's
    conversions and daily traffic.

## Other rules
These are the ones that neither SPEC.md nor README.md gives.

### Drives and bytes
- Failed drives aren't replaced, and the batch's data stays the same size. Repair traffic isn't
  charged to the allowance.
- Pieces are 1 MB, and a partly filled stripe has all of its parity. Units are powers of 1,000, unless
  they're written as in TiB.
- A batch has at most a billion drives and 1000PB of data, which keeps byte counts exact. So 1EB of
  data is accepted, and 1EiB isn't. Any other size has to be under 8EiB. EB and EiB need their B.

### Choosing a width
- A width is only chosen if the batch can reach it, hold it for 120 days and leave it with a week to
  spare, working only on days that aren't frozen. The way there and the way back may share a day.
- A batch isn't widened while its rate is climbing, or to save less than a tenth of its parity.
- A few quiet weeks aren't enough to widen a batch. Its last 256 days, or the later half of a shorter
  life, have to support the new width too.
- Whether a batch is failing too fast for a new widening is judged against the width that it would get
  today, after the widenings ahead of it. If it is, no time is kept for that widening's way back.

### Retreats
- A batch also goes back to narrower stripes before it's expected to have too few drives for its own.
- A batch that's already wide with too little history retreats when its forecast says.
- The danger that ranks retreats that are due at once, begun or not, is the forecast's ceiling over the
  rate that the batch's width can stand, to the power of the parity pieces plus one. One that's
  interrupted keeps its progress.
- Any tie between retreats goes to the batch whose ceiling is highest against what its width can stand,
  then to the earlier arrival, and then to the first in the file.
- No allowance is held back for a batch that even the narrowest stripe doesn't fit.
- The planner doesn't know when a batch will retire, so a conversion may be left unfinished.

### Dropped conversions
- The reasons for a drop rank as too few drives, too little history, and then a worsened forecast. Only
  the first can end a retreat.
- A stated widening with too little history is dropped, and takes no allowance.
- A widening is also abandoned if the freezes ahead leave no time to come back with a week to spare, and
  its note is the usual `abandoned: the forecast worsened`. On a frozen day, though, a conversion is only
  abandoned if it would be with no freezes.
- A dropped conversion frees its unfinished parity that day, even a frozen one. A retreat may replace it
  that same day, unless the day is frozen.

### The replay's report
- Space saved counts unfinished parity as used.
- New parity protects a batch from the day after it's finished.
- A day is also below the target if the batch has fewer working drives than its stripe has pieces.
- Hindsight takes each count as that day's own failures, so a log that puts a week's failures on one day can
  show that day below target.
- The estimate passes a day if its rate is no more than the stripe stands. So such a day whose count is
  plainly too high is judged at its own rate even if it also has too few drives.
- The summary counts a day once, however many batches were below the target, and leaves out days on
  which no batch was in service.
- "Due in" in the calendar is the forecast on the day that the conversion started.

### Stripe lines
- A batch has at most one stripe line, with its parts in the order width, `since`, `to … done …`. Replay
  checks only its form, so it accepts any whole number as a width, and `done 0`.
- To plan, a line makes no sense if it has a width that isn't in `--widths`, a `to` that's its present
  width, a `since` before the batch's arrival or after yesterday, or a `done` that's 0 or not less than
  the price.
- A batch without a `since` isn't resting. Finishing a conversion sets it to today, and nothing else
  changes it.

### Plans
- Plan ignores `rates`. Those lines, and a retired batch's, still have to be valid.
- Plan exits with 1 if no batch is in service.
- A batch with no counts is refused, even on the day that it arrives. Replay names its line, and plan
  names the batch.
- Orders are listed in file order, and a dropped conversion comes before its replacement. Notes go by this
  morning's forecast, and a conversion that's kept but gets nothing is `paused`.
- Among the retreats ahead, one begins on what another leaves of a day's allowance. A retreat is in time
  if it ends before its due date, so one that's due at once is always late. Lateness is in calendar days.
- A batch on the narrowest stripe is listed as `too few drives` or `failing too fast` even on a frozen day, or
  with a widening under way.
- A date after the year 9999 is printed with a five-digit year.
