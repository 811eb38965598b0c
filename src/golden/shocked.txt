Stripes
stripe  overhead     safe up to
   6+3     50.0%  16.00% a year
  10+3     30.0%   7.07% a year
  20+3     15.0%   2.24% a year

Conversion calendar
start       end         batch  from    to     read  written  note
2020-03-31  2020-04-02  ash     6+3  20+3  60.0 TB   9.0 TB  saves space
2020-05-01  2020-05-04  ash    20+3   6+3  60.0 TB  30.0 TB  due at once

Batches
batch  arrives     days   drives  failed     data  space saved  days below target
ash    2020-01-01   150  365,000  12,600  60.0 TB         4.6%                  5
fir    2020-02-01     4        9       1   6.0 TB         0.0%                  4

Days below the protection target
start       end         batch  days  stripe  worst rate  note
2020-04-30  2020-05-04  ash       5    20+3      10.00%
2020-02-01  2020-02-04  fir       4     6+3    1073.53%  rate estimated in hindsight

Summary
space saved   4.6% against 6+3 throughout, or 4.1 TB on an average day
conversions   2 finished, 0 cut short
traffic       120.0 TB read, 39.0 TB written
busiest day   23.0 TB of the 23.0 TB allowed
below target  9 of 150 days (1 of 2 batches estimated in hindsight)
