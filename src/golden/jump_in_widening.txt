Stripes
stripe  overhead     safe up to
   6+3     50.0%  16.00% a year
  10+3     30.0%   7.07% a year
  14+3     21.4%   4.07% a year
  20+3     15.0%   2.24% a year
  30+3     10.0%   1.13% a year

Conversion calendar
start       end         batch  from    to    read  written  note
2020-03-31  2020-04-04  ash     6+3  14+3  8.2 PB   1.8 PB  abandoned: the forecast worsened

Batches
batch  arrives     days   drives  failed     data  space saved  days below target
ash    2020-01-01   120  100,000     895  10.0 PB        -0.5%                  0

Days below the protection target
none

Summary
space saved   -0.5% against 6+3 throughout, or -73.5 TB on an average day
conversions   0 finished, 1 cut short
traffic       8.2 PB read, 1.8 PB written
busiest day   2.0 PB of the 2.0 PB allowed
below target  0 of 120 days
