# Notes

## Open questions
- Is a line of only commas blank, for rule 13? That's how a spreadsheet saves a blank row, and it can hide nothing. For now it's skipped, as it always was, if it has the header's number of cells.

## Rules that must always hold
1. Team bills plus the unassigned remainder equal the cluster's bill to the cent, and so do the pools' totals.
2. The workloads on a machine are never charged more than it cost, however overcommitted it was.
3. A workload pays for the greater of what it reserved and what it used, and the part that it reserved and didn't use is shown separately.
4. Every statement adds up, and no amount is negative.
5. Rounding moves nobody's bill by a whole cent, and whoever owes nothing pays nothing.
6. Nobody is charged twice for the same time, and no record is silently left out.
7. The order of the input makes no difference to anyone's bill.
8. A team pays none of a pool's idle cost unless it ran there, has a weight that the pool follows, or shares `default` evenly.
9. Without an invoice, an accepted cluster that names no pools gets the amounts and the text that it got before there were pools.
10. A bill made with an invoice comes to that invoice, to the cent.
11. An invoice equal to the machines' cost changes nobody's amounts.
12. Without an invoice, the text and the JSON for accepted input are exactly what they were before there were invoices.
13. Every nonblank line after a file's header is read as a row of its own, or the bill is refused.
14. A bad invoice is never taken for no invoice.
15. A new reason to refuse input leaves the text and the JSON exactly as they were for input that's still accepted.

## Other rules
- The machines' cost is each machine's price times the time that it applied, added up and then rounded once. Without an invoice that's the cluster's bill, so discounts have to be in the prices, and storage or traffic isn't covered.
- An invoice is too low if its difference would take `default`'s shared cost below 0, before that's rounded to cents. It's refused as input, with exit code 1, and the message gives the machines' cost and the lowest invoice that can be billed, but names no pool. A shortfall of up to a trillionth of a cent is put down to rounding the records' charges, and leaves that cost at 0.
- `--invoice` takes digits, which may be followed by a point and one or two more. So `1e3`, `+5`, `.5`, `5.` and `1.500` are malformed.
- Processor and memory are weighed and scaled separately, so a machine that is short of processor can still have idle memory.
- The whole bill is refused if a machine has two prices at once, if a record names an unlisted machine or covers time in which its machine has no price, or if two records of one workload overlap on one machine.
- A pool exists if any machine row is in it, even one that lasts no time. The policy may name no other pool, and that goes for `default` too. A `default` that's listed only for an invoice's difference follows no weights, so it makes no team need one.
- A workload is known by its team and its name, compared exactly. Replicas that share a machine need different names, or one record for them all.
- The command trims plain spaces and tabs around a cell. A name that still starts or ends with any kind of space, such as a no-break one, is refused.
- A period includes its start and not its end. Times are charged to the millisecond, and anything finer is dropped. An overlap is refused even if it lasts only a microsecond.
- A record that lasts no time, once those finer parts are dropped, is refused as having no price unless its moment lies within one of its machine's rows, counting both ends. That row may last no time either.
- A team ran in a pool if one of its records has a millisecond there once those finer parts are dropped, even if it reserved and used nothing.
- Each pool's idle cost, and the whole cluster's shared cost, are added up over the whole bill and then spread. System teams take no share of either, and their unused reservations count as shared.
- Every other team that has a record or a weight gets a statement, even if the weight is in a pool that doesn't follow it. It then counts when shared services or `default` are spread evenly.
- Each of those teams needs a top-level weight, which may be 0, if shared services or any pool follow the top level's weights. A weight in a pool doesn't stand in for it. A system team can't have a weight anywhere.
- A pool's `weights` replace the top level's whole, so with `{}` every team has 0. A pool's fields may be left out, but can't be `null`.
- A cost stays unassigned if there's no team to pay it, or if all the weights or charges that it would follow are 0.
- The machines' cost rounds half a cent up. Below the cluster's bill, spare cents go to the largest fractions, which are compared to about a billionth of a cent. On a tie they go to the first team, workload or pool by name, and to the remainder last. A pool's parts tie in the order used, unused, idle, shared. Rounding the records' charges can still decide a tie, about once in ten million ties for each million records.
- A unit's price is kept to at least 30 significant digits, and a record's charge in each pool is rounded down to about 10^-22 of a cent. What that leaves counts as idle there. A spread by charges follows them as they were before that last rounding.
- So that the arithmetic stays that precise, a quantity can be at most 1,000,000,000 and a cluster's bill at most 10,000,000,000,000. More is refused.
- There's one currency, which has two decimal places and isn't named.
