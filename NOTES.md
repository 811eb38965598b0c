# Notes

## Open questions
SPEC.md is a brief, so these are decisions that its owner may want to change.

- **What is the protection target?** It's taken to be the chance of loss that the narrowest stripe
  has at a given yearly failure rate. A wider stripe meets it only at a lower rate.
- **How much history is too little?** Under 90 days in service, or under 1,000 drive-years.
- **When is replacement parity complete?** When all of the batch's has been written. Releasing it
  stripe by stripe would need less spare space, but a conversion could no longer be abandoned for free.

## Rules that must always hold
1. Conversions never read and write more in a day than the daily allowance.
2. A batch keeps its old parity until all of the new parity has been written.
3. What's decided for a day depends only on failures from earlier days.
4. A batch with too little history is never moved to weaker protection.
5. A batch whose wear-out could be foreseen is back on narrower stripes before it needs them.
6. The report is honest: it counts every day below the target, and every byte that's moved or stored.
