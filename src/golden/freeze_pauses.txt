Stripes
stripe  overhead     safe up to
   6+3     50.0%  16.00% a year
  10+3     30.0%   7.07% a year
  14+3     21.4%   4.07% a year
  20+3     15.0%   2.24% a year
  30+3     10.0%   1.13% a year

Conversion calendar
start       end         batch  from    to     read  written  note
2020-03-31  2020-04-11  ash     6+3  14+3  10.0 PB   2.1 PB  saves space

Batches
batch  arrives     days  drives  failed     data  space saved  days below target
ash    2020-01-01   120  36,500     120  10.0 PB         2.3%                  0

Days below the protection target
none

Summary
space saved   2.3% against 6+3 throughout, or 346.5 TB on an average day
conversions   1 finished, 0 cut short
traffic       10.0 PB read, 2.1 PB written
busiest day   2.0 PB of the 2.0 PB allowed
below target  0 of 120 days
