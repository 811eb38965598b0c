# Notes

## Open questions
SPEC.md is a brief, so these are decisions that its owner may want to change.

- **What is the protection target?** It's taken to be the chance of loss that the narrowest stripe
  has at a given yearly failure rate. A wider stripe meets it only at a lower rate.
- **How much history is too little?** Under 90 days in service, or under 1,000 drive-years.
- **When is replacement parity complete?** When all of the batch's has been written. Releasing it
  stripe by stripe would need less spare space, but a conversion could no longer be abandoned for free.
- **Which wear-out could be foreseen?** A climb that's no steeper than `--surprise`, which is 3% a year
  by default. If batches climb twice as fast together, and the allowance needs a year to bring them all
  back, they spend about 100 days below the target. A higher default would be safer, and save less.
- **Should small batches need more history?** Their counts can hide even a foreseeable climb, so rule 5
  is only likely for them. With 30 batches of 500 or 1,000 drives climbing at `--surprise`, about one
  fleet in four has a late batch, for up to 96 days in all. Asking for more would save less on them.
- **Should a retreat change course?** One that has begun is finished, even if a jump makes its goal
  unsafe too. With a jump 4 days into a 130-day retreat, a batch spends 277 days below the target, where
  going straight to the narrowest stripe would take about 152. But it's on safer stripes 26 days sooner.
- **Should a jump be acted on sooner?** The forecast's shortest window is 8 days. When a million drives
  go from 2% to 9% overnight, the retreat starts after 5 days, though one day's count shows the jump.
  A shorter window would raise more false alarms.

## Rules that must always hold
1. Conversions never read and write more in a day than the daily allowance.
2. A batch keeps its old parity until all of the new parity has been written.
3. What's decided for a day depends only on failures from earlier days.
4. A batch with too little history is never moved to weaker protection.
5. A batch whose wear-out could be foreseen is back on narrower stripes before it needs them.
6. The report is honest: it counts every day below the target, and every byte that's moved or stored.

## Other rules
- Every batch arrives on the narrowest stripe. Space saved is measured against staying there, and
  counts unfinished parity as used.
- Failed drives aren't replaced, and the batch's data stays the same size. Repair traffic isn't
  charged to the allowance.
- New parity protects a batch from the day after it's finished.
- A day is also below the target if the batch has fewer working drives than its stripe has pieces.
- Hindsight takes each count as that day's own failures. A clear burst is judged at its own rate, even
  if it lasts one day, so a log that puts a week's failures on one day can show that day below target.
- The summary counts a day once, however many batches were below the target, and leaves out days on
  which no batch was in service.
- The planner doesn't know when a batch will retire, so a conversion may be left unfinished.
- A batch also goes back to narrower stripes before it's expected to have too few drives for its own.
- A conversion to narrower stripes is always carried on to its end, even if another has to follow.
  One to wider stripes is abandoned if the forecast worsens.
- A batch isn't widened while its rate is climbing, within 180 days of a change of width, or to save
  less than a tenth of its parity. A new width has to be expected to last for 120 days.
- A few quiet weeks aren't enough to widen a batch. Its last 256 days, or the later half of a shorter
  life, have to support the new width too.
- "Due in" in the calendar is the forecast on the day that the conversion started.
- Pieces are 1 MB, and a partly filled stripe has all of its parity. Units are powers of 1,000, unless
  they're written as in TiB.
- A batch has at most a billion drives and 1000PB of data, which keeps byte counts exact.
