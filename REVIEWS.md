# Reviews

## 2027-01-09, of 8702e15 (change freezes)
One bug, and some named gaps for the owner to decide.

### Bug: a long freeze, known from the start, leaves foreseeable wear-out below the target for weeks
This prints a batch of 100,000 drives. Its rate is level, and then climbs 3% a year, which is `--surprise`.
With a seed of 0 it has the expected counts, with no noise.

```sh
batch() {  # NAME DATA PERCENT AGE_WHEN_THE_CLIMB_BEGINS DAYS SEED
  awk -v n=$1 -v data=$2 -v r=$3 -v k=$4 -v days=$5 -v s=$6 'BEGIN {
    w = 100000; c = 0.5
    printf "batch %s 2020-01-01 %d %s\nrates %d:%s %d:%s\nfailures", n, w, data, k, r, k + 730, r + 6
    for (a = 0; a < days; a++) {
      m = w * (r + (a > k ? (a - k) * 3 / 365 : 0)) / 36500
      if (s) for (f = 0; (m += log((s = s * 48271 % 2147483647) / 2147483647)) > 0; f++) {}
      else { c += m; f = int(c); c -= f }
      w -= f; printf " %d", f
    }
    print "" }'
}

{ echo allowance 4PB; echo freeze 2022-01-01 2022-04-30
  batch ash 20PB 2 650 951 605; batch birch 10PB 0.4 570 951 6024; } > noisy.txt
{ echo allowance 2PB; echo freeze 2022-01-01 2022-08-28
  batch ash 20PB 0.7 631 1131 0; batch birch 40PB 1.9 671 1131 0; } > exact.txt
```

**The right answer** to `tmp/main replay` on each file is 0 days below the target. Rule 5 in NOTES.md says
that a batch whose wear-out could be foreseen is back in time, and that freezes are no excuse. These batches
aren't small, nothing jumps, and the allowance sits unused for over a year before the freeze.

**What it did.** Without its freeze line, each file has 0 days below the target. With it:
- `exact.txt` has **39 days**. Birch's retreat is three days from done, with eight working days left, when
  it's paused on 2021-12-24 for ash's. Neither is finished when the freeze begins. Ash's true rate is safe on
  14+3 until November. With a *longer* freeze, from 2021-12-25, there are 0 days, and so there are without ash.

      2021-12-01  2022-08-31  birch  14+3  10+3  40.0 PB  12.0 PB  due in 197 days
      2021-12-24  2022-09-05  ash    14+3  10+3  20.0 PB   6.0 PB  due in 180 days
      below target: birch, 2022-07-24 to 2022-08-31

  `plan` does the same. On 2021-12-01 it shows nothing late, and gives ash `start by` 2022-09-08. On
  2021-12-24 it pauses birch, and shows both over 70 days late.
- `noisy.txt` has **58 days**, with a freeze of four months. Birch's retreat begins on 2021-12-26, gives way
  to ash's on 2021-12-29, and ends on 2022-05-01.
- One batch alone can be late too. With `noisy.txt`'s first two lines, `batch ash 10PB 2.5 660 951 2581`
  begins a four-day retreat on the last day before the freeze, and has 3 days.

It's rare. Of 15,090 noisy fleets like `noisy.txt`, 17 had a late batch. With noise and a slow rise through
middle age, a 60-day freeze gave up to 20 days where there were none without it. No freeze of 17 or 31 days
was seen to cause one.

### Named gaps that could hurt, for the owner to decide
1. **The week to spare can be wholly frozen,** so a retreat may have no working day in hand. Take `allowance
   2PB`, `freeze 2021-12-06 2022-05-31` and `batch a 6660TB 6 2000 700 0` at `stripe 10`. Plan says to start by
   2021-12-01, with 49 days until it's due. If that day moves 1.9PB in place of 2PB, the next plan says `134
   days late`. Should the week be in working days?
2. **Plan doesn't read the clock.** If the counts are a day behind, then on a freeze's first day it prints full
   orders, dated yesterday. Run again after the stripe lines are updated but before new counts, it orders a
   second full allowance for the same date. Only the date at the top shows either.
3. **`allowance needed` can be `none` while a retreat is months late,** as for one that's due during today's
   freeze. That reads like good news.
4. **Counts are believed as they're written.** Two weeks of zeros, as when nobody logs failures over a holiday,
   took a 200,000-drive batch at 3% from due at once to a ceiling of 0.13% and due in eight months. Logging
   each week's failures on one day showed 89 days below the target where there were none.
5. **A freeze holds up an emergency.** A jump from 1% to 12% in a 17-day freeze gave 19 days below the target,
   in place of 10. The ticket asks for this.
6. **Three limits in README.md are as it says.** Six batches climbing at twice `--surprise` had 61 days below
   the target. With 30 batches of 1,000 drives, 22 of 100 fleets had a late batch, for up to 135 days. A
   retreat to 10+3 with one byte done carries on for 26 days, though the ceiling is twice what 10+3 can stand.

### What else was tried, and held
- The daily round on 300 fleets with freezes, jumps and mass failures (98,292 mornings). Traffic equaled
  replay's, frozen days moved nothing, `frozen through` was right, and `start by` was never frozen. On every
  tenth morning, `allowance needed` was enough and a byte less wasn't.
- 6,000 fleets of up to 12 batches wearing out through repeated freezes. One was late, by 7 days, as in the bug.
- Odd dates, sizes and names, CRLF, a file cut short, doubled or reached by a link, a folder, the report piped
  back in, a full disk, a batch with no drives left, and a freeze over every date.
- Extreme options, 250 widths on 2,000 batches (under 3 s), and one batch of 3 million days (under 5 s).

## 2027-01-09, of d91ae20 (hindsight, jumps, options and fleets with no freeze)
One small bug, and more gaps for the owner to decide. The code is as it was for the review above, so that
one's bug is still open. This prints a batch with no noise and no `rates`, whose rate is level but for one spell.

```sh
spell() {  # DRIVES PERCENT SPELL_PERCENT FIRST_AGE SPELL_DAYS DAYS
  awk -v w=$1 -v r=$2 -v h=$3 -v k=$4 -v n=$5 -v days=$6 'BEGIN {
    printf "allowance 2PB\nbatch a 2020-01-01 %d 10PB\nfailures", w; c = 0.5
    for (a = 0; a < days; a++) {
      c += w * (a >= k && a < k + n ? h : r) / 36500; f = int(c); c -= f; w -= f; printf " %d", f
    }
    print "" }'
}
```

### Bug: hindsight misses a clear burst on some dates, and reports no day below the target

    spell 10000 2 45 709 1 1200 | tmp/main replay

**The right answer** is 1 day below the target, 2021-12-10. Twelve drives fail that day, and never more than
one on any other. That's 45% a year, on a stripe that stands 7.07%. NOTES.md says that a clear burst is judged
at its own rate, even if it lasts one day, and its rule 6 is that every day below the target is counted.

**What it did.** It printed `none`, and `0 of 1,200 days (1 of 1 batch estimated in hindsight)`. With 708 or 710
in place of 709, it counts the day, though those bursts have only 11 failures.
- Of the 365 first ages from 700, that burst is missed at 30. With noise, twelve in a day were missed in 36 of
  1,000 fleets. Fourteen were never missed, at 128 ages with no noise.
- A week at 12% (`spell 10000 2 12 AGE 7 1200`) gives 7 days at 197 of those ages, and 0 at the other 168.
- `spell 10000 1.5 5 806 45 1500` has 59 failures in 45 days, after 18 in the 45 before. The calendar has a
  retreat that's due at once, yet there are **0 days** below the target. With `rates 805:1.5 806:5 850:5
  851:1.5` there are **34**. README.md only warns of slight jumps, and of batches of a few hundred drives.

It changes no conversion or order, and the summary does say that it's an estimate.

### Gaps that could hurt, for the owner to decide
1. **Plan says nothing of a batch that's below the target on the narrowest stripe.** `spell 10000 1 60 370 99
   400` at `stripe 6` has been failing at 60% a year for a month. Its plan is `none` throughout, like a healthy
   fleet's. So is the plan for one with no drives left.
2. **A widening can finish, and release the old parity, after a plain jump.** `spell 100000 1 9 400 999 402` ends
   `3 2 3 24 25`. At `stripe 6 to 14 done 11PB`, plan finishes the widening, with the note `saves space`. In a
   replay, `spell 100000 1 9 94 999 200` finishes one on 2020-04-06 and starts back the next day. With `rates
   93:1 94:9` that's 8 days below the target, where staying on 6+3 had none.
3. **"A jump can take several days to be acted on" is weeks for an ordinary batch.** From 1.5% to 5% on 14+3
   (`spell DRIVES 1.5 5 800 999 1200`), the retreat begins after 7 days with 40,000 drives, 27 with 10,000 and
   36 with 5,000. README.md's only example has a million.
4. **The file doesn't record the options, so a forgotten one can release old parity early.** Take `spell 100000
   3 3 0 0 400` at `stripe 14 to 10 done 12PB`, with `--allowance 1PB`. With `--parity 4`, 1 PB is left for
   tomorrow. Without it, tomorrow's line is `stripe 10`. Only the `+3` in the tables shows the slip.
5. **Leaving the narrowest width out of `--widths` loosens the target for the rest.** `spell 100000 5 5 0 0 400`
   at `stripe 14` is due at once. With `--widths 10,14,20,30`, it's due in 14 months.
6. **Bits are read as bytes.** `10Gb` is taken as 10 GB, so an allowance written that way is eight times too large.

### What else was tried, and held
- Rule 12. On 6,000 fleets with no freeze and varied options and stripe lines, the report, the CSV and the plan
  were the same, byte for byte, as from a build of 5d020dd. None had a panic or a NaN.
- Rule 5 with no freeze, on 20,000 fleets of unlike batches, half of them with other widths, parity, targets and
  `--surprise`. None of the 10,000 without noise was late, and a search for a late one never got within three
  weeks. With noise and the default options, 3 of 5,000 were late, by up to 16 days for 10,000 drives. With other
  options 13 of 5,000 were, by up to 153 days at `--surprise 0.5`.
- Odd sizes, `make-up` at its limits, a plan for a wide batch three days old, and `--surprise 0` in a plan.
- 100,000 short-lived batches (under 1 s), and 20,000 batches of 400 days in hindsight (4 s).
