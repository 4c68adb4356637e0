# Cluster cost chargeback

A library, with a small command, that passes a shared container cluster's bill on to its teams. Each team's statement separates used capacity, unused reservations, idle machines and shared services.

1. Each machine's price is divided between its processor and its memory.
2. In each interval, a workload pays for the greater of what it reserved and what it used. If that comes to more of a resource than the machine has, the charges for that resource are scaled down to its cost.
3. What's left of the machines is idle. Each node pool's idle cost is spread separately, by policy. So are the system teams' workloads, as one cost for the whole cluster.

## The command

    stet build
    tmp/main example/machines.csv example/records.csv --policy example/policy.json

It prints this summary, and then each team's statement ([example/bill.txt](example/bill.txt)). `--json` writes the same amounts for programs.

    Team           Used  Unused   Idle  Shared   Total
    data          56.19    7.50  36.08    2.44  102.21
    web           75.61   81.32  88.88    4.88  250.69
    (unassigned)                  0.00    0.00    0.00
    Cluster bill                                352.90

It exits with 1 if it refuses the input, 2 for a wrong option or a file that it can't read, and 3 if output was lost. Three million records take about 3 seconds and 1.1 GB, or 7 seconds and 2.5 GB if each is a different workload. A record counts once for each pool that it ran in.

**[Machines](example/machines.csv)** have a row for each period in which a machine had one size, one price and one `pool`. A blank cell, or no such column, means the pool `default`. But a file with no such column is refused if another heading contains "pool" in any case, as `Node_Pool` does. **[Records](example/records.csv)** say what a workload reserved on a machine between two times, and what it used on average. A burst above the reservation is only charged if it shows in that average, so shorter records catch more. Times are in RFC 3339, and needn't line up with each other. Prices have up to 6 decimal places, and millicores and MiB up to 3. Other columns are ignored. A cell may be quoted, but none may hold a line break, even in a heading or an ignored column. A file needn't end with a line break, so one that was cut short in its last number or pool name is billed with what's left.

**Names** are compared exactly. In the files, the policy and the library, a name can't start or end with a space, or have an invisible character (Unicode's "default ignorable") anywhere in it. The joiners U+200C and U+200D and the variation selectors are allowed.

**The [policy](example/policy.json)** is optional, and so is each of its fields.

| Field | Meaning | Default |
|-|-|-|
| `price_split` | `{"gib_per_core": 7.5}` prices a core the same as 7.5 GiB. `{"processor_percent": 60}` gives the processor 60% of every price. | 7.5 GiB per core |
| `system_teams` | The teams whose workloads are shared services. They need no records, so a misspelled name is accepted, and the real team shows in the summary. | none |
| `idle`, `shared` | How each is spread: `"by_charges"` (in proportion to each team's used and unused cost), `"evenly"`, `"by_weights"` or `"unassigned"`. | `"by_charges"` |
| `weights` | A number for each team, for `"by_weights"`. | none |
| `pools` | A pool's own `price_split`, `idle` or `weights`, as in `{"gpu": {"idle": "by_weights", "weights": {"ml": 1}}}`. What it leaves out comes from the top level. Any other field is refused, and so is a pool that no machine row is in. | none |

### Node pools

A machine may change pool from one row to the next, and a record that spans the change is charged in each pool for its time there. A pool's idle cost is what its machines cost, less every charge on them.

| `idle` | Who pays for a pool's idle cost |
|-|-|
| `"by_charges"` | The teams, by their charges in that pool alone. |
| `"evenly"` | The teams that ran there for at least a millisecond. In `default`, every team with a statement. |
| `"by_weights"` | The teams in the pool's own `weights`, who get a statement even if they ran nothing. If it has none, it follows the top level's, and then every team needs one. |
| `"unassigned"` | Nobody. That also happens if there's nobody to pay. |

If any pool isn't `default`, a table of pools follows the summary, and each statement has "of which" lines under its idle share.

    Pool       Used  Unused       Idle  Shared      Total
    general   75.96   82.03     127.71    0.00     285.70
    gpu      290.15   76.20  24,014.53    0.00  24,380.88

Used and Unused are the paying teams' charges in the pool, and Shared is the system teams'. This table is rounded on its own, so its columns may differ by cents from the teams'.

The JSON always ends with these rows, as `pools`. Each statement, and the remainder, ends with `idle_by_pool`, which leaves out amounts of 0.00.

### Matching the invoice

A provider's invoice also covers things like the control plane and support. With `--invoice 427.30`, the cluster's bill is that amount. It's a plain number with at most two decimal places, up to 10,000,000,000,000.

    Team                  Used  Unused   Idle  Shared   Total
    data                 56.19    7.50  36.08   27.24  127.01
    web                  75.61   81.32  88.88   54.48  300.29
    (unassigned)                         0.00    0.00    0.00
    Cluster bill                                       427.30
      of which machines                                352.90

The *difference* is the invoice less the machines' cost, which the JSON gives as `machines`. It's added to shared services, and spread with them by the policy's `shared`. Among the pools it counts in the Shared and Total of `default`. If no machine is in `default`, it's listed for that alone, unless the difference is 0.00.

No amount can be negative, so an invoice can be below the machines' cost only by as much as the system teams were charged in `default`. A lower one is refused, and the message gives the machines' cost and the lowest invoice that can be billed. A larger discount belongs in the prices.

### Limits

These slips can change the bills, and aren't refused:
- A quantity in the wrong unit, such as memory in bytes, is billed as given if it's within the limit of 1,000,000,000.
- The time of missing records is billed as idle.
- A misspelled name in a pool's weights is billed as a team.
- Other names that only look alike, such as an accent written in two ways, are different names.

## The library

Import [src/chargeback.stet](src/chargeback.stet). `bill` does no input or output. It returns a [`Bill`](src/bills.stet) or fails with a [`Problem`](src/problems.stet), and [src/report.stet](src/report.stet) lays out a bill or one statement as text. For a statement's "of which" lines, pass `by_pool: report.names_pools(bill)`.

```stet
import ./chargeback { Machine, Policy, Record }

fn main() {
  start = Moment.epoch()
  end = start + 10h
  node = Machine { name: "node", start, end, millicores: 4000, mib: 16384, hourly_price: 0.46 }
  api = Record {
    team: "web", workload: "api", machine: "node", start, end,
    millicores_reserved: 2000, millicores_used: 1000, mib_reserved: 4096, mib_used: 4096,
  }

  bill = chargeback.bill([node], [api], Policy { idle: :unassigned })
  web = bill.statements[0]
  Console.print("{web.total} of {bill.total}, with {web.unused} unused")  // 1.90 of 4.60, with 0.75 unused
}
```

To match an invoice, pass `invoice: :given(427.30)` to `bill`. Check an amount from outside with `Invoice.of`, which is none if it's negative or over the limit. `bill` takes no optional, so the call won't compile until you've dealt with that none:

```stet
type BadInvoice { amount: chargeback.Money }

fn bill_for(machines: [Machine], records: [Record], amount: chargeback.Money) -> chargeback.Bill {
  checked = chargeback.Invoice.of(amount) else fail BadInvoice { amount }
  chargeback.bill(machines, records, invoice: :given(checked))
}
```

## What's proved, and what's tested

The main claims are on `bill`, in [src/chargeback.stet](src/chargeback.stet). They compare its answer with a second statement of the rules, which the code doesn't use: [what input is valid](src/validity.stet), [what each record is due](src/dues.stet), a millisecond at a time, [what a policy passes on](src/sharing.stet) and [what an invoice adds](src/invoices.stet).

Proved, of every call that doesn't panic:
- `bill` refuses its input in these cases, and no others:
  - A machine has two prices at once, or the machines cost more than the bill's limit.
  - A record names an unlisted machine, covers a millisecond with no price, or overlaps another record of its workload on that machine.
  - A record lasts no time, and isn't within one of its machine's rows, to the millisecond and counting both ends.
  - The policy names an unknown pool, gives a system team a weight, or lacks a weight that it needs.
  - The invoice would take the shared cost in `default` more than a trillionth of a cent below 0. A smaller shortfall leaves that cost at 0.
- The machines' cost is their prices times their hours, to the nearest cent. Without an invoice, that's the cluster's bill. With one, the bill is exactly the invoice, and that cost is given beside it.
- Team bills plus the unassigned remainder equal the cluster's bill exactly, and so do the pools' totals.
- Every statement and every pool adds up, and so does each `idle_by_pool`. No amount is negative.
- Each team with a record or a weight gets one statement, unless it's a system team, and nobody else does. It has one line for each of that team's workloads.
- A record's *charge*, before rounding to cents, is for the greater of its reservation and its use. Each resource is priced by the pool's `price_split`, and scaled down while it's overcommitted.
- The charges on a machine never come to more than it cost, in any pool.
- Each used or unused amount, of a team or a workload, is less than a cent from that part of its own records' charges. If that part is 0, so is the amount.
- A pool's idle cost is what its machines cost, less the charges there. The shared cost is the system teams' charges in every pool, plus an invoice's difference.
- Each of those costs is spread as its policy says, or stays unassigned if there's nobody to pay. A team's shares and its total are each less than a cent from what it then owes, give or take 10^-22 of a cent for each team in each cost that's spread. A team that owes none of a cost pays none of it.
- A team pays none of a pool's idle cost unless it ran there, has a weight above 0 that the pool follows, or shares `default` evenly.
- Each pool with a machine is listed once. Its total is less than a cent from what its machines cost, and its four parts from the charges and the idle cost there.
- An invoice's difference is added to the total and the shared cost of `default`, and of no other pool. A pool with no machine is listed only for that.

Proved of rounding:
- The price of a millicore or a MiB is within one part in 10^30 of exact, however cheap, lopsided or overcommitted its machine is.
- A record's charge for a resource is within 2 × 10^-18 an hour of its exact fraction of that resource's price. So is the part that it used.
- With under 100,000 teams and 10^11 pools, rounding to cents moves a team's total by less than 0.999999 of a cent.
- The function that rounds a total's parts gives spare cents to the largest fractions, give or take a billionth of a cent. It isn't proved that every level of a bill goes through it.

The proofs don't add those small errors up over a team's records, or follow them through a spread. So it's only tested that each amount is less than a cent from what exact arithmetic gives. That test uses a model in exact fractions, on generated clusters that reach the limits of size and price, and last from milliseconds to millennia.

It's also only tested that each machine row is put in the pool that it names, or in `default` if it names none. The rules above are proved of whichever pool it's put in.

Also only tested:
- that it makes no difference to reorder the input, or to cut a record into shorter ones with the same figures
- that an accepted cluster which names no pools gets the amounts and text that it did before there were pools
- that an invoice equal to the machines' cost gives the same amounts as no invoice. It's proved that the step which adds the difference then changes nothing, but no proof compares the two bills.
- that without an invoice, the text and the JSON for accepted input are what they were before there were invoices
- who wins a tie
- which names and numbers a machine, a record or a policy may have
- that the none from a failed check can't be passed as an invoice
- the policy's defaults, and the value of the bill's limit
- which problem a refusal names, the amounts that it gives, and the order of statements, workloads and pools
- that every nonblank line after a file's header is read as a row of its own, or the bill is refused. A spreadsheet's blank row, which has only commas, is skipped.
- the rest of reading the files and options, writing text or JSON, and the exit codes

Overflow and the code's other internal checks aren't ruled out by proof. They're checked at run time, where one that failed would panic, and tested with extreme inputs.
