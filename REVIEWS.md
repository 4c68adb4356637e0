# Reviews

## 2027-01-07, at 31ad538

**No bug found.**

### What was tried
- 12,000 generated clusters, against a new model in exact fractions. They had many ties, overcommitted machines, changes of pool, every kind of spread, and invoices at the lowest, a cent under it, the machines' cost and the limit. Every amount in the JSON, every tied cent, every refusal and the teams' rows in the summary matched. Shuffling the rows changed nothing, and an invoice for the machines' cost changed no amount.
- About 150 odd invoices, headers, numbers, times, names and policies. Also files that were doubled, cut short, linked or piped, the program's own output as input, and a full disk.
- Large input with the largest invoice: 3 million workloads (12 s, 2.5 GB), 300,000 tied teams, 30,000 pools with their own policies, and 100,000 changes of price under 100,000 long records.
- The library from a caller of its own, with and without an invoice.

### For the owner to decide
Each of these follows README.md or NOTES.md, but could hurt a user. The figures are for the files in example/, unless it says otherwise.

1. **A discounted invoice can't be billed.** This is the open question in NOTES.md. `--invoice 317.61`, which is 10% off, is refused, and the lowest is 345.59. With every machine in a pool `general`, even 352.89 is refused. That's one cent under the machines' cost, though shared services cost 7.32 and no team's share would be negative. Should system charges in other pools count, and what should give way after them?
2. **A column headed `Pool` or `node_pool` is ignored without warning.** With node-1 in `general` and spot-1 in `spot`, data pays 85.23 if the header is `pool`, and 102.21 if it's `Pool`. It's only refused if the policy names one of those pools. Should a header that differs only in case be refused, as `Machine` is?
3. **A library caller can lose a bad invoice without noticing.** README.md suggests `Invoice.of(amount)` for an amount from outside. Its none can be passed straight to `bill`, where it means no invoice. In README.md's sample, `invoice: chargeback.Invoice.of(amount)` with an amount of -427.30 gives a bill of 4.60, and no failure. Should `bill` refuse a bad amount itself?
4. **A record that lasts no time can earn a full share, whatever its date.** With `"shared": "evenly"` and `--invoice 427.30`, adding `old,x,node-1,2020-01-01T00:00:00Z,2020-01-01T00:00:00Z,0,0,0,0` bills `old` 27.24 for January 2027. A millisecond longer, such a record is refused, as its machine had no price then. Should it count?

The two limits that the owner has accepted behave as README.md says. A misspelled system team is billed as an ordinary one, and machines.csv without its last two bytes bills 351.70 for 352.90.

## 2027-01-07, a second review, at a62f85e

**No bug found.** This one looked where the first didn't.

### What was tried
- 3,000 generated clusters, compared with older builds. Without an invoice, the text and the JSON matched df370c9's byte for byte. The 1,542 that name no pools also got be997d6's text.
- In the same clusters, every line of the text matched the JSON, including the statements, workloads and pools. Cutting records and machine rows at arbitrary milliseconds, and writing them in mixed time zones, changed nothing.
- The files' syntax: line endings, encodings, byte-order marks, stray quotes, repeated columns and JSON keys, short and long rows, an error page in place of a file, and about 60 spellings of times and numbers.
- The library's `Bill`, `Policy` and `Machine`, written as JSON or CSV and read back.
- Other large shapes: a million machines, a million samples of one workload in reverse order, 300 pools that follow 5,000 weights, and 20,000 system teams in 20,000 pools. None of those took more than 6 s. The only slow one was a single machine with 300,000 short records that passes through many different pools: 7 s for 744 pools, and 41 s for 5,000. No real machine is likely to do that.

### For the owner to decide
Each of these exits with 0 and gives no warning. The figures are for the files in example/, where data pays 102.21 and web 250.69.

1. **Two stray quotes can hide a record.** Add a column `note` to records.csv, with `prod` in the first row and a ditto mark, `"`, in the second and third. That's valid CSV, in which the third row is part of the second's note. So data's `reports` isn't billed, and data pays 90.94. Writing the workloads as `"cache` and `reports"` also joins those rows, and bills data's record to web. Should a line break in a cell be refused, given rule 6 in NOTES.md?
2. **One memory figure in bytes moves everyone's bill.** The limit on quantities only catches that above 953 MiB. With dns's `mib_used` as 134217728, which is 128 MiB in bytes, dns is taken to use 4,096 times what node-1 has. It's charged nearly all of that machine's memory, so shared services go from 7.32 to 105.12, and data pays 126.26. Should a record that uses many times its machine's size be refused?
3. **Records that are missing go unnoticed.** If records.csv is cut after its third record, web pays 332.71, since data's `training` has become idle time. With only the header, all 352.90 is unassigned. The accepted limit in README.md mentions only a cut within the last cell. No program could be sure of this one, but should it mention the machines that have no records?
4. **An invisible mark makes a second team that looks like the first.** With U+200E, which pasted text can carry, after `web` in cache's row, and a policy of only `system_teams`, the summary has two rows that read `web`, for 187.30 and 63.72. A zero-width space there is refused. An accent that's written in two ways also makes two teams. Should such names be refused?
5. **A misspelled name in a pool's weights is billed as a team.** With spot-1 in `spot`, and a policy of `system_teams` and `"pools": {"spot": {"idle": "by_weights", "weights": {"Data": 1}}}`, a team `Data` is billed that pool's idle cost, and data pays none of it. It does show in the summary. The same slip in the top level's weights is refused, as data then has no weight. Is the summary enough here, as it is for system teams?

The gap that README.md names for bursts behaves as it says. Of two teams that reserve a core each, one uses two cores for half the time and then nothing. They pay 50.00 each if that's one record, and 60.00 and 40.00 if it's two.
