Orders for 2024-11-30
none

Stripe lines for tomorrow
none

Retreats ahead
none

Summary
batches           1 in service, 0 retired
traffic today     0 B, frozen through 2024-11-30
allowance needed  none
