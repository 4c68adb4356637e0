# Notes

## Open questions
- **Is the cluster's bill anything but its machines?** The spec has operators supply only machine prices, so the bill is taken to be each price times the time that it applied, added up and then rounded once. Discounts have to be in the prices, and storage or traffic isn't covered.
- **Should a machine be scaled as a whole when only one resource is overcommitted?** Processor and memory are weighed and scaled separately, so a machine that is short of processor can still have idle memory.
- **Should a system team that has no record be refused?** It's accepted, so that one policy can serve several clusters or months. But a misspelled name in `system_teams` then goes unnoticed, and the real team is billed like any other.
- **Should a file have to end with a line break?** CSV doesn't need one, so a file that was cut short in its last number is billed with the smaller number. Requiring one would catch that, though not a file that was cut between rows.

## Rules that must always hold
1. Team bills plus the unassigned remainder equal the cluster's bill to the cent.
2. The workloads on a machine are never charged more than it cost, however overcommitted it was.
3. A workload pays for the greater of what it reserved and what it used, and the part that it reserved and didn't use is shown separately.
4. Every statement adds up, and no amount is negative.
5. Rounding moves nobody's bill by a whole cent, and whoever owes nothing pays nothing.
6. Nobody is charged twice for the same time, and no record is silently left out.
7. The order of the input makes no difference to anyone's bill.

## Other rules
- The whole bill is refused if a machine has two prices at once, if a record names an unlisted machine or covers time in which its machine has no price, or if two records of one workload overlap on one machine.
- A workload is known by its team and its name, compared exactly. Replicas that share a machine need different names, or one record for them all.
- The command trims plain spaces and tabs around a cell. A name that still starts or ends with any kind of space, such as a no-break or zero-width one, is refused.
- A period includes its start and not its end. Times are charged to the millisecond, and anything finer is dropped. An overlap is refused even if it lasts only a microsecond.
- Idle and shared costs are each pooled over the whole cluster and the whole bill, and then spread. System teams take no share of either, and their unused reservations count as shared.
- Every other team that has a record or a weight gets a statement, and counts when a cost is spread evenly.
- To spread by weights, each of those teams needs one, which may be 0. A system team can't have one.
- A cost stays unassigned if there's no team to pay it, or if all the weights or charges that it would follow are 0.
- The cluster's bill rounds half a cent up. Below that, spare cents go to the largest fractions, which are compared to about a billionth of a cent. On a tie they go to the first team or workload by name, and to the remainder last. Rounding the records' charges can still decide a tie, about once in ten million ties for each million records.
- A unit's price is kept to at least 30 significant digits, and a record's charge is rounded down to about 10^-22 of a cent. What that leaves counts as idle. A spread by charges follows them as they were before that last rounding.
- So that the arithmetic stays that precise, a quantity can be at most 1,000,000,000 and a cluster's bill at most 10,000,000,000,000. More is refused.
- There's one currency, which has two decimal places and isn't named.
