# Notes

## Open questions
- **Is the cluster's bill anything but its machines?** The spec has operators supply only machine prices, so the bill is taken to be each price times the time that it applied, added up and then rounded once. Discounts have to be in the prices, and storage or traffic isn't covered.
- **Should a machine be scaled as a whole when only one resource is overcommitted?** Processor and memory are weighed and scaled separately, so a machine that is short of processor can still have idle memory.

## Rules that must always hold
1. Team bills plus the unassigned remainder equal the cluster's bill to the cent.
2. The workloads on a machine are never charged more than it cost, however overcommitted it was.
3. A workload pays for the greater of what it reserved and what it used, and the part that it reserved and didn't use is shown separately.
4. Every statement adds up, and no amount is negative.
5. Rounding moves nobody's bill by a whole cent, and whoever owes nothing pays nothing.
6. Nobody is charged twice for the same time, and no record is silently left out.
7. The order of the input makes no difference to anyone's bill.
