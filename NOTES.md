# Notes

## Rules that must always hold
1. Team bills plus the unassigned remainder equal the cluster's bill to the cent, and so do the pools' totals. With an invoice, the cluster's bill is that invoice.
2. Every statement adds up, and no amount is negative.
3. The workloads on a machine are never charged more than it cost, however overcommitted it was.
4. A workload pays for the greater of what it reserved and what it used, and the part that it reserved and didn't use is shown separately.
5. Rounding moves nobody's bill by a whole cent, and whoever owes nothing pays nothing.
6. Nobody is charged twice for the same time, and no record is silently left out. So every nonblank line after a file's header is read as a row of its own, or the bill is refused. A line of only commas, with the header's number of cells, is blank and is skipped.
7. The order of the input makes no difference to anyone's bill.
8. A team pays none of a pool's idle cost unless it ran there, has a weight that the pool follows, or shares `default` evenly.
9. An invoice equal to the machines' cost changes nobody's amounts.
10. A bad invoice is never taken for no invoice.

## Other rules

### Input
- A workload is known by its team and its name. Replicas that share a machine need different names, or one record for them all.
- The command trims plain spaces and tabs around a cell. A name that still starts or ends with any kind of space, such as a no-break one, is refused.
- A period includes its start and not its end. Times are charged to the millisecond, and anything finer is dropped. An overlap is refused even if it lasts only a microsecond.
- Whether a record lasts no time is judged once those finer parts are dropped. The row that such a record lies within may last no time either, and a record that's within none is refused as having no price.
- There's one currency, which has two decimal places and isn't named.

### Pools and policies
- A pool exists if any machine row is in it, even one that lasts no time. A policy can't name `default` unless it exists in that way. A `default` that's listed only for an invoice's difference follows no weights, so it makes no team need one.
- A team ran in a pool if one of its records has a millisecond there, even if it reserved and used nothing.
- Each pool's idle cost, and the whole cluster's shared cost, are added up over the whole bill and then spread. System teams take no share of either, and their unused reservations count as shared.
- A weight earns a team a statement even if it's in a pool that doesn't follow it. That team then counts when shared services or `default` are spread evenly.
- If shared services or any pool follow the top level's weights, every team with a statement needs a weight there, which may be 0. A weight in a pool doesn't stand in for it.
- A pool's `weights` replace the top level's whole, so with `{}` every team has 0. A pool's fields may be left out, but can't be `null`.
- A cost stays unassigned if all the weights or charges that it would follow are 0.

### Invoices
- `--invoice` takes digits, which may be followed by a point and one or two more. So `1e3`, `+5`, `.5`, `5.` and `1.500` are malformed.
- Whether an invoice is too low is judged before `default`'s shared cost is rounded to cents. A shortfall of up to a trillionth of a cent is put down to rounding the records' charges, and leaves that cost at 0. The message for a low invoice names no pool.

### Rounding
- The machines' costs are added up and then rounded once, with half a cent going up.
- Below the cluster's bill, spare cents go to the largest fractions, which are compared to about a billionth of a cent. On a tie they go to the first team, workload or pool by name, and to the remainder last. A pool's parts tie in the order used, unused, idle, shared. Rounding the records' charges can still decide a tie, about once in ten million ties for each million records.
- A record's charge in each pool is rounded down to about 10^-22 of a cent. What that leaves counts as idle there. A spread by charges follows them as they were before that rounding.
