# Parity That Follows Age

`parity` is for people who run erasure-coded storage. Drives fail more often when they're new or worn than
in middle age, so giving them all the same protection wastes space. This command follows each batch of
drives through its daily failure counts. It says when a dependable batch can move to wider stripes, which
need less parity, and when to start moving it back so that it's done before the drives wear out. All of that
work stays within a daily allowance of bytes. The command only prints, and touches no drives.

It has two main jobs. `replay` runs through a fleet's history, and shows how much space it would have saved
and how safely. `plan` looks at the fleet as it stands this morning, and says what to convert today.

A few words are used throughout:
- A **batch** is a group of drives that went into service together.
- A **stripe** of `14+3` has 14 data pieces that share 3 parity pieces, and 14 is its **width**.
- A **conversion** writes a batch's parity again at another width. A **widening** saves space, and a
  **retreat** goes back to narrower, safer stripes.
- The **target** is the protection that every batch should have. A retreat is **due** on the day that its
  batch may fall below that.

## Try a replay
Build the command with `stet build -o parity`. Then make up a fleet, and replay it:

```sh
./parity make-up > fleet.txt
./parity replay fleet.txt
```

Every batch begins on the narrowest stripe. The report has a calendar of conversions, the space saved and any
days below the target. These are some of its lines:

```text
start       end         batch  from    to      read   written  note
2020-04-05  2020-04-25  ash     6+3  14+3  145.0 PB   31.1 PB  saves space
2024-08-01  2024-08-22  ash    14+3  10+3  145.0 PB   43.5 PB  due in 32 days
2025-01-27  2025-02-20  ash    10+3   6+3  145.0 PB   72.5 PB  due in 31 days

space saved   12.9% against 6+3 throughout, or 89.6 PB on an average day
conversions   25 finished, 1 cut short
traffic       3.0 EB read, 975.2 PB written
busiest day   8.8 PB of the 8.8 PB allowed
below target  0 of 3,724 days
```

Here are some more things to try:

```sh
./parity replay fleet.txt --allowance 2PB      # With less bandwidth it saves less, to stay safe.
./parity replay fleet.txt --surprise 0         # It waits to see wear-out, and is late for it.
./parity make-up --shocks 2 | ./parity replay  # Two batches have jumps that nothing could foresee.
./parity replay fleet.txt --daily              # This prints each day's exact bytes as CSV.
```

`--widths`, `--parity` and `--target` set the stripes and the target. `--surprise` is how far a failure rate
may climb in a year with no warning, which is 3% by default. Each command has `--help`.

## Plan a day's work
`plan` needs each batch's failure counts up to yesterday, and a `stripe` line that gives its present width.
This small fleet has ten days of counts:

```sh
cat > today.txt <<'EOF'
allowance 4PB                    # bytes read plus bytes written, each day
freeze 2025-12-20 2026-01-05     # no conversion may run on these days

batch ash 2025-02-19 5000 3PB    # name, first day, drives and data
stripe 6                         # its width this morning
failures 1 0 0 2 0 1 0 0 1 0     # one count for each day

batch birch 2025-02-19 365000 6PB
stripe 14
failures 36 34 37 35 35 36 37 35 34 36

batch cedar 2025-02-19 365000 30PB
stripe 14
failures 10 9 12 10 8 11 10 9 11 10
EOF
./parity plan today.txt
```

Birch is failing almost as fast as 14+3 can stand, so its retreat starts today. Cedar's can wait for most of a
year, and ash has too little history to be widened.

```text
Orders for 2025-03-01
batch  from    to             bytes  note
birch  14+3  10+3  4000000000000000  due in 9 days

Stripe lines for tomorrow
birch  stripe 14 to 10 done 4000000000000000

Retreats ahead
batch  stripe  ceiling  safe up to  to move  due         start by    note
birch    14+3    3.99%       4.07%   9.0 PB  2025-03-10  2025-03-01
cedar    14+3    1.26%       4.07%  45.0 PB  2026-02-05  2026-01-17

Summary
batches           3 in service, 0 retired
traffic today     4.0 PB of the 4.0 PB allowed
allowance needed  1000000000000000
```

### The daily round
**The dates are forecasts, and can move earlier, so run `plan` every morning.** One bad day can make a
retreat that was months away due at once.

1. Add yesterday's count to each batch in service. A new batch joins the file with its first count.
2. Run `./parity plan today.txt`, with the same options each day. It takes replay's options, except `--daily`.
3. Check the date at the top. Plan doesn't read the clock, and takes today to be the day after the last count.
4. Carry out the orders. Keep a batch's old parity until all of the new has been written, and throw
   away the unfinished parity of a conversion that's abandoned.
5. Replace each changed batch's stripe line with its line for tomorrow. If the work fell short, write
   down what was really done instead.

Plan never guesses. It exits with 1 and names the batch if a stripe line is missing or makes no sense, or
if a batch in service has counts that stop before another's.

### Reading the retreats ahead
Retreats ahead are as they stand before today's orders, and in the order that they get the allowance.
Their figures suppose that they run one after another on all of it, on each day that isn't frozen.
- `ceiling` is the most that the batch's yearly failure rate is thought to be today.
- `to move` is what's left of a retreat under way, or else the price of reaching the narrowest stripe.
- `start by` is the last day, today at the earliest, that leaves this row and each one below it seven
  days to spare that aren't frozen. The orders may start it sooner, since it also has to wait for the rows
  above. It's never a frozen day, so during a freeze the earliest is the day after that ends.
- The note says how late a retreat would be if the whole list started today.
- `allowance needed` is the least, in bytes a day, at which only retreats that are due at once are late.
  It leaves no days to spare. A retreat with only frozen days before it's due is let off too, since no
  allowance would help it. If every retreat is let off, or there are none, it says `none`.

**Batches that no retreat can help come last,** in file order and with dashes for figures. `too few drives`
means that even the narrowest stripe has more pieces than the batch has working drives. `failing too fast`
means that it's already on the narrowest stripe, and its latest counts are plainly too high for that (see
"How it decides"). These rows change no order or figure.

## The fleet file
Both commands read the file that you name, or else standard input. It has six kinds of line, and `#` begins a
comment. The last three kinds belong to the batch above them.

| Line | What it gives |
|-|-|
| `allowance 2PB` | Conversions may read and write this many bytes in all each day. `--allowance` overrides it. |
| `freeze 2024-12-20 2025-01-05` | No conversion may run from the first of these days through the last. It's optional. |
| `batch ash 2020-01-06 5000 30PB` | A batch has a name, a first day, a number of drives and a size of data. |
| `failures 1 0 0 2 0 1 0` | There's one count for each day, on as many lines as you like. |
| `stripe 14` | This is the batch's state this morning. `plan` needs it, and `replay` doesn't use it. |
| `rates 0:4.5 60:1 1400:1 2000:7` | These are the true yearly failure rates, as AGE_IN_DAYS:PERCENT. They're optional. |

A stripe line can also say more:

| Line | What it says |
|-|-|
| `stripe 14 since 2024-09-20` | The last conversion finished that day, which starts 180 days' rest before a widening. |
| `stripe 14 to 10 done 4PB` | A conversion to 10 is under way, and has read and written 4PB in all. Any `since` comes before `to`. |
| `stripe retired` | The batch is out of service, and `plan` ignores it. |

A size is in bytes, with a unit up to EB or EiB. One that ends in a small `b`, such as `10Gb`, means bits,
and is refused here and in `--allowance`. A rate is at most 36,500%, which is every drive failing in a day.

A freeze covers the whole fleet, in `replay` and `plan`, whatever `--allowance` says. There may be any
number, anywhere in the file, and they may touch or overlap. On a frozen day no conversion begins or moves
a byte, even if it's due at once, and the allowance isn't carried over. One that's under way keeps its
progress and its space, unless it's abandoned. A plan lists it as `paused`, and gives `traffic today` as
`0 B, frozen through 2025-01-05`. **Add a freeze as soon as it's fixed,** so that retreats can start early
enough to work around it.

The exit code is 1 for an invalid fleet, 2 for a wrong option or an unreadable file, and 3 for lost output.

## Limits
These four are easy to run into in daily use:
- **The file doesn't record the options.** If you forget `--parity` one morning, the plan prices a conversion
  with the wrong parity, and can finish it early. You would then release the old parity too soon.
- **Leaving the narrowest width out of `--widths` loosens the target** for all of the others, since the target
  is set by the narrowest width that's listed.
- **Counts are believed as they're written.** Days that nobody logged look healthy if they're entered as zeros.
- **`allowance needed` can be `none` while a retreat is late,** because no allowance would help that retreat.
  Read the notes beside the retreats ahead as well.

The rest are limits of the method:
- **The target is relative.** It compares stripes with the narrowest, and isn't a chance of loss.
- **A climb that's steeper than `--surprise` can be late.** If batches climb twice as fast together, and
  the allowance needs a year to bring them all back, they spend months below the target. A
  higher `--surprise` is safer, and saves less.
- **A forecast that worsens just before a long freeze can still leave a batch late.** If a retreat that
  could wait until after the freeze no longer can, there may be too few working days left for it.
- **Two retreats can both be left unfinished when a long freeze begins.** The earlier due date always goes
  first, even if that retreat can't be finished before the freeze and the one that it interrupts could.
- **A freeze holds up even an emergency.** A batch whose failures jump in one, or just before, stays below
  the target until it has retreated afterward. Freezes also cost space, since batches go back sooner.
- **Small batches need no more history than large ones,** though their counts can hide even a
  foreseeable climb. With 30 batches of 500 or 1,000 drives climbing at `--surprise`, about one fleet
  in four has a late batch, sometimes for months.
- **Old parity is released by whole batches,** so a conversion needs room for both parities, and
  protects nothing until it's finished.
- **A retreat that has begun keeps its goal,** even if a jump makes that unsafe too. The batch is off
  its weakest stripes sooner, but needs a second retreat, so it can be below the target for nearly
  twice as long.
- **With 10,000 drives, a jump can take weeks to be acted on.** When they go from 1.5% to 5% overnight,
  their retreat from 14+3 starts after 27 days. Even a million that go from 2% to 9% stay on 10+3 for 5
  days before theirs starts, since the forecast's shortest window is 8 days.
- **Hindsight can miss weeks of a milder spell,** in which no one day's count is plainly too high. For 10,000
  drives on 14+3 that spend 45 days at 5% in place of 1.5%, it can give 0 days below the target where the true
  rates give 34.
- **A small jump costs as much space as a large one,** if it makes a retreat due at once, and so does a
  false alarm. The batch goes to the narrowest stripe, and isn't widened again for 180 days.

## What's proved
The compiler proves the rules in this section when you run `stet prove`.

These hold for a whole replay, with any fleet and any options:
- **The allowance.** No day's reads and writes add up to more than the allowance. The days and the
  calendar add up to the same total.
- **Freezes.** No conversion begins, finishes or moves a byte on a frozen day. One may still be abandoned.
- **Old parity.** A batch only changes width when a conversion has read all of its data and written
  parity for all of it. Its next conversion begins on a later day, from the new width.
- **Too little history.** No conversion to wider stripes begins before the batch's own counts show
  90 days and 1,000 drive-years.
- **Too few drives.** No byte is moved toward a stripe that has more pieces than the batch has working
  drives that morning.
- **Failing too fast.** No byte is moved toward a wider stripe that the batch is failing too fast for that
  morning.
- **Overdue retreats.** A retreat that begins due at once, by that morning's forecast, is to the
  narrowest stripe.
- **Only failures already seen.** Changing the failures from some day on changes nothing up to and
  including that day: not the conversions that begin, the traffic or the space. Nor do the true rates, or
  a retirement that's still to come. Freezes and the arrival of new batches count as known in advance.

The last is in src/no_foresight.stet. Failing too fast is a claim on each day's work in src/schedule.stet, and
the others are claims on `replay` in src/replay.stet. The first five hold whatever the planner asks for.

These hold for any plan, whatever the stripe lines say, and are claims on `plan` in src/morning.stet:
- **The allowance.** The orders' bytes add up to no more than the allowance.
- **Freezes.** If the date at the top is frozen, no order has any bytes, and tomorrow's lines show no new
  width, conversion or progress.
- **Old parity.** Tomorrow's line only has a new width if the `done` that you stated, plus today's bytes,
  is enough to read all of the data and write parity for all of it. Any `done` in it is that sum.
- **Too little history, or too few drives.** A batch only gets bytes if it has a working drive for each
  piece of the new stripe. For a wider stripe, its counts also have to show 90 days and 1,000 drive-years.
- **Failing too fast.** A batch gets no bytes toward a wider stripe that it's failing too fast for.

In both, a day is frozen exactly when some freeze covers it, in whatever order the freezes are given. That's
proved in src/freezes.stet, along with finding the last day of an unbroken run of frozen days.

The proofs leave some things out:
- **They don't say that any work gets done, or gets done in time.** A planner that never converted anything
  would keep all of these rules, and so would a `plan` that refused every file.
- The proofs take the code's word for whether a batch is failing too fast. That sum is only tested, against
  a plain version that works from the counts.
- That a plan's date is the day after the last count is only tested. So is that a paused conversion keeps
  its progress and its space.
- They begin after the file and options are read, and end before anything is printed.
- They cover runs that reach their end. Overflow and indexes are checked at run time.

## What's only tested
The rest is checked on examples and generated fleets when you run `stet test --thorough --scripts`, which
repeats most of the trials below.
- **Conversions finish in time, and save space.** That's a forecast, so it can't be certain.
  - Over 200 made-up fleets, 14% of the space was saved, and some batch was below the target on 42 of
    703,452 days.
  - In fleets whose six batches, of 2,000 to 50,000 drives, wear out together on noisy counts, with 10
    to 400 days needed for all of their retreats, none of 1.4 million days was below the target when
    the climb was at most half of `--surprise`, and 6 of 246,136 were when it equaled it.
  - With four frozen months in every year, and 100 days needed for the retreats, those fleets had no day
    below the target. Of 12,000 fleets of up to three unlike batches, half with noise, that climb at
    `--surprise` into a freeze of two to nine months, 13 had a late batch, for up to 37 days.
- **Freezes are planned around.** Tests cover that, and which conversions are paused or abandoned in one.
- **The most urgent retreat gets the allowance.** On generated mornings, retreats that are due at once get
  it in order of danger for each byte, and a batch that no stripe fits makes no difference to the others.
  That a dropped retreat starts again is tested too.
- **Each day's stored bytes and the days below the target are right.** A plain version of the replay has to
  agree to the byte, on generated fleets with varied widths, parity, targets, allowances and freezes. It
  shares the planner, the frozen days, hindsight's estimates and the rate that each width can stand.
- **The rate that each width can stand matches the textbook formula.** So it's only tested that wider stripes
  are the weaker ones.
- **The file and the options are read as described,** and the report and its totals are printed correctly.
- **Following `plan` every morning gives replay's conversions and daily traffic.** On generated fleets,
  an operator who knows only what each plan prints has to agree with the replay, to the byte.
- **A plan's figures are right.** The dates, lateness and `allowance needed` are compared with working through
  the retreats a day at a time. The notes, `since`, which stripe lines are refused and which batches are
  listed last are tested too.
- **Hindsight comes close to the true rates.** Over 100 made-up fleets with three shocks each, 7,366 of 350,272
  days were below the target. Without the true rates, it missed a batch on 58 days, and wrongly blamed one on
  551. On generated fleets with one-day bursts, every day whose count is plainly too high is counted.
- **The examples on this page run as shown.**

## How it decides
- **The target** is to be as safe as the narrowest stripe is at a failure rate of 16% a year. The
  usual formula for mean time to data loss, with repair time in proportion to width, then gives the
  rate that each wider stripe can stand.
- **The forecast** takes a cautious ceiling for today's rate from windows of 8 to 512 days, and
  projects it by any climb that the counts show, plus `--surprise` for one that doesn't show yet.
- **The price** of a conversion is to read all of the batch's data, and write all of the new parity.
- **The schedule** queues each wide batch's way back by the day that it's due, and starts it when
  waiting would leave anything in the queue less than a week to spare. What's left of the allowance
  goes to widening, but only if the batch could wait for the whole queue and still come back in time.
  A widening is abandoned if the forecast worsens so that it couldn't.
- **Freezes** are planned around. A retreat starts sooner by the frozen days in its way, its week to spare
  is seven days that aren't frozen, and a batch isn't moved to a width that a freeze would keep it on for
  too long.
- **Failing too fast holds up a widening.** Counts are *plainly too high* for a stripe if they total at least
  3 failures, and (√failures − 1.5)² ÷ drive-years is above the rate that it stands. A batch is *failing too
  fast* for it if that's so of its last 1, 2, 4, 8, 16 or 32 days, or of its whole life where that's shorter.
  Then a widening to that stripe doesn't begin, and no other width is tried. One under way is `paused`, and
  leaves the allowance to others. It keeps its progress, and time is still kept for its way back, unless it's
  abandoned.
- **After a shock,** retreats that are due at once go first, in order of danger for each byte that they
  have left to move. So like batches go one at a time, and a small one doesn't wait for a large one.
  One that begins due at once goes straight to the narrowest stripe, since a day or two of counts can't
  tell how high a jump went.
- **Too few drives** for the new stripe end a conversion. The batch then retreats to the narrowest
  stripe if that fits, and otherwise stays as it is, below the target.

## How a replay is judged
In a replay, a batch is in service for as many days as it has counts, whatever its stripe line says. Each of
those days is judged at the batch's true failure rate, which is all that `rates` is used for.

Without `rates`, each day's rate is estimated in hindsight from the days around it, as far as the nearest
clear jump or burst. That's good to about a tenth in a large batch, though a slight jump is blurred. With a
few hundred drives, months can be misjudged either way. So the summary says how many batches were estimated,
as in `0 of 3 days (1 of 2 batches estimated in hindsight)`, though the CSV doesn't. A day that the estimate
would pass, but whose own count is plainly too high for its stripe, is judged at its own rate.

## Time and memory
A fleet of 2,000 batches, with 4.4 million daily counts, replays in under 2 seconds and 200 MB, or in
about 3 seconds and 210 MB without its true rates. A plan for 2,000 batches, with 3.7 million counts,
takes about a tenth of a second and 100 MB. With 1.8 million freeze lines, each takes up to a second and
100 MB more.
