# Reviews

## 2027-01-07, at 31ad538

**No bug found.**

### What was tried
- 12,000 generated clusters, against a new model in exact fractions. They had many ties, overcommitted machines, changes of pool, every kind of spread, and invoices at the lowest, a cent under it, the machines' cost and the limit. Every amount in the JSON, every tied cent, every refusal and the teams' rows in the summary matched. Shuffling the rows changed nothing, and an invoice for the machines' cost changed no amount.
- About 150 odd invoices, headers, numbers, times, names and policies. Also files that were doubled, cut short, linked or piped, the program's own output as input, and a full disk.
- Large input with the largest invoice: 3 million workloads (12 s, 2.5 GB), 300,000 tied teams, 30,000 pools with their own policies, and 100,000 changes of price under 100,000 long records.
- The library from a caller of its own, with and without an invoice.

### For the owner to decide
Each of these follows README.md or NOTES.md, but could hurt a user. The figures are for the files in example/, unless it says otherwise.

1. **A discounted invoice can't be billed.** This is the open question in NOTES.md. `--invoice 317.61`, which is 10% off, is refused, and the lowest is 345.59. With every machine in a pool `general`, even 352.89 is refused. That's one cent under the machines' cost, though shared services cost 7.32 and no team's share would be negative. Should system charges in other pools count, and what should give way after them?
2. **A column headed `Pool` or `node_pool` is ignored without warning.** With node-1 in `general` and spot-1 in `spot`, data pays 85.23 if the header is `pool`, and 102.21 if it's `Pool`. It's only refused if the policy names one of those pools. Should a header that differs only in case be refused, as `Machine` is?
3. **A library caller can lose a bad invoice without noticing.** README.md suggests `Invoice.of(amount)` for an amount from outside. Its none can be passed straight to `bill`, where it means no invoice. In README.md's sample, `invoice: chargeback.Invoice.of(amount)` with an amount of -427.30 gives a bill of 4.60, and no failure. Should `bill` refuse a bad amount itself?
4. **A record that lasts no time can earn a full share, whatever its date.** With `"shared": "evenly"` and `--invoice 427.30`, adding `old,x,node-1,2020-01-01T00:00:00Z,2020-01-01T00:00:00Z,0,0,0,0` bills `old` 27.24 for January 2027. A millisecond longer, such a record is refused, as its machine had no price then. Should it count?

The two limits that the owner has accepted behave as README.md says. A misspelled system team is billed as an ordinary one, and machines.csv without its last two bytes bills 351.70 for 352.90.
