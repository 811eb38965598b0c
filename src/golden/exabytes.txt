Stripes
stripe  overhead     safe up to
   6+3     50.0%  16.00% a year
  10+3     30.0%   7.07% a year
  14+3     21.4%   4.07% a year
  20+3     15.0%   2.24% a year
  30+3     10.0%   1.13% a year

Conversion calendar
none

Batches
batch  arrives     days  drives  failed      data  space saved  days below target
ash    2025-02-26     3   5,000       1  500.0 PB         0.0%                  0

Days below the protection target
none

Summary
space saved   0.0% against 6+3 throughout, or 0 B on an average day
conversions   0 finished, 0 cut short
traffic       0 B read, 0 B written
busiest day   0 B of the 1.0 EB allowed
below target  0 of 3 days
