# Cluster cost chargeback

If you run a container cluster for several teams, you get one bill and have to pass it on. This library, with its small command, turns the machines' prices and records of what ran on them into a statement for each team. A statement separates used capacity, unused reservations, idle machines and shared services, so a team can see what reserving too much has cost it.

The cost is divided in three steps:

1. Each machine's price is divided between its processor and its memory.
2. For each of those resources, a workload pays for the greater of what it reserved and what it used. Whenever that comes to more than the machine has, the charges for that resource are scaled down to its cost.
3. What's left of the machines is idle. The workloads of system teams, such as the cluster's DNS, are shared services. A policy says how both of those costs are spread over the teams.

## Billing a cluster

Build the command, and run it on the files in [example/](example):

    stet build
    tmp/main example/machines.csv example/records.csv --policy example/policy.json

It prints this summary, and then each team's statement ([example/bill.txt](example/bill.txt)).

    Team           Used  Unused   Idle  Shared   Total
    data          56.19    7.50  36.08    2.44  102.21
    web           75.61   81.32  88.88    4.88  250.69
    (unassigned)                  0.00    0.00    0.00
    Cluster bill                                352.90

Add `--json` to get the same amounts for a program. The command exits with 1 if it refuses the input, 2 for a wrong option or a file that it can't read, and 3 if output was lost.

### The machines file

This CSV file has a row for each period in which a machine had one size, one price and one pool.

| Column | Meaning |
|-|-|
| `machine` | The machine's name. |
| `start`, `end` | When the period began and ended. |
| `millicores` | Its processor capacity, in thousandths of a core. It has to be above 0. |
| `mib` | Its memory, in MiB. It has to be above 0. |
| `hourly_price` | Its price for an hour, with up to 6 decimal places. |
| `pool` | Its [node pool](#node-pools). A blank cell, or no such column, means the pool `default`. |

A file with no `pool` column is refused if another heading contains "pool" in any case, as `Node_Pool` does.

### The records file

This CSV file has a row for each period in which a workload ran on a machine.

| Column | Meaning |
|-|-|
| `team`, `workload` | The team that pays, and its name for the workload. |
| `machine` | The machine that it ran on. |
| `start`, `end` | When the period began and ended. These needn't line up with any other row. |
| `millicores_reserved`, `mib_reserved` | The processor and memory that it reserved. |
| `millicores_used`, `mib_used` | The processor and memory that it used, on average. |

### Rules for both files

- The first row has the headings, in any order. Other columns are ignored.
- Times are in RFC 3339, such as `2027-01-01T00:00:00Z`.
- Millicores and MiB have up to 3 decimal places, and no number may be negative.
- A cell may be quoted, but none may hold a line break, even in a heading or an ignored column.
- Names are compared exactly. A name can't be empty, start or end with a space, or contain an invisible character (Unicode's "default ignorable"). The joiners U+200C and U+200D and the variation selectors are allowed. That also goes for names in the policy and the library.

### The policy

The policy is a JSON file, such as [example/policy.json](example/policy.json). It's optional, and so is each of its fields.

| Field | Meaning | Default |
|-|-|-|
| `price_split` | `{"gib_per_core": 7.5}` prices a core the same as 7.5 GiB. `{"processor_percent": 60}` gives the processor 60% of every price. | 7.5 GiB per core |
| `system_teams` | The teams whose workloads are shared services. They get no statement. | none |
| `idle`, `shared` | How each of those costs is spread: `"by_charges"` (in proportion to each team's used and unused cost), `"evenly"`, `"by_weights"` or `"unassigned"`. | `"by_charges"` |
| `weights` | A number for each team, for `"by_weights"`. | none |
| `pools` | A pool's own `price_split`, `idle` or `weights`, as in `{"gpu": {"idle": "by_weights", "weights": {"ml": 1}}}`. What it leaves out comes from the top level, and any other field is refused. | none |

A team gets a statement if it has a record or a weight. A cost that has nobody to pay it stays unassigned.

### Node pools

Each pool's idle cost is spread separately. It's what the pool's machines cost, less every charge on them. Shared services are one cost for the whole cluster. A machine may change pool from one row to the next, and a record that spans the change is charged in each pool for its time there.

| `idle` | Who pays for a pool's idle cost |
|-|-|
| `"by_charges"` | The teams, by their charges in that pool alone. |
| `"evenly"` | The teams that ran there. In `default`, it's every team with a statement. |
| `"by_weights"` | The teams in the pool's own `weights`. If it has none, it follows the top level's, and then every team needs one. |
| `"unassigned"` | Nobody. |

If any pool isn't `default`, each statement has "of which" lines under its idle share, and a table like this one follows the summary.

    Pool       Used  Unused       Idle  Shared      Total
    general   75.96   82.03     127.71    0.00     285.70
    gpu      290.15   76.20  24,014.53    0.00  24,380.88

Used and Unused are the paying teams' charges in the pool, and Shared is the system teams'. This table is rounded on its own, so its columns may differ by cents from the teams'.

The JSON always ends with these rows, as `pools`. Each statement, and the unassigned remainder, ends with `idle_by_pool`, which leaves out amounts of 0.00.

### Matching an invoice

The cluster's bill is normally the *machines' cost*, which is each price times the time that it applied. A provider's invoice also covers things like storage, the control plane and support. To pass on all of it, give its amount:

    tmp/main example/machines.csv example/records.csv --policy example/policy.json --invoice 427.30

The summary then comes to that amount.

    Team                  Used  Unused   Idle  Shared   Total
    data                 56.19    7.50  36.08   27.24  127.01
    web                  75.61   81.32  88.88   54.48  300.29
    (unassigned)                         0.00    0.00    0.00
    Cluster bill                                       427.30
      of which machines                                352.90

The JSON gives the machines' cost as `machines`. The *difference* is the invoice less that cost. It's added to shared services, and spread with them by the policy's `shared`. Among the pools it counts in the Shared and Total of `default`. If no machine is in `default`, that pool is listed for the difference alone, unless the difference is 0.00.

No amount can be negative, so an invoice can be below the machines' cost only by as much as the system teams were charged in `default`. A lower one is refused, and the message gives the machines' cost and the lowest invoice that can be billed. A larger discount belongs in the prices.

### When a bill is refused

Even if every row is well formed, the whole bill is refused in these cases:

- A machine has two prices at once.
- A record names a machine that isn't listed, or covers time in which its machine has no price.
- A record lasts no time, and isn't within one of its machine's rows, counting both ends.
- Two records of one workload overlap on one machine.
- The policy names a pool that no machine is in, gives a system team a weight, or lacks a weight that it needs.
- The machines cost more than the limit below, or the invoice is too low.

### Limits

Millicores and MiB can each be at most 1,000,000,000. The machines' cost and an invoice can each be at most 10,000,000,000,000. More is refused, so that the arithmetic stays precise.

Three million records take about 3 seconds and 1.1 GB, or 7 seconds and 2.5 GB if each is a different workload. A record counts once for each pool that it ran in.

These things can change the bills, and aren't refused:

- A quantity in the wrong unit, such as memory in bytes, is billed as given if it's within the limit.
- The time of missing records is billed as idle.
- A file needn't end with a line break, so one that was cut short in its last number or pool name is billed with what's left.
- A burst above the reservation is only charged if it shows in the record's average, so shorter records catch more.
- A system team needs no records, so a misspelled one is accepted. The real team then shows in the summary.
- A misspelled name in a pool's weights is billed as a team.
- Names that only look alike, such as those with an accent written in two ways, are different names.

[NOTES.md](NOTES.md) has the finer rules, such as who gets a tied cent.

## Using the library

Import [src/chargeback.stet](src/chargeback.stet), and call `bill`, which does no input or output. It returns a [`Bill`](src/bills.stet) or fails with a [`Problem`](src/problems.stet).

```stet
import ./chargeback { Machine, Policy, Record }

fn main() {
  start = Moment.epoch()
  end = start + 10h
  node = Machine { name: "node", start, end, millicores: 4000, mib: 16384, hourly_price: 0.46 }
  api = Record {
    team: "web", workload: "api", machine: "node", start, end,
    millicores_reserved: 2000, millicores_used: 1000, mib_reserved: 4096, mib_used: 4096,
  }

  bill = chargeback.bill([node], [api], Policy { idle: :unassigned })
  web = bill.statements[0]
  Console.print("{web.total} of {bill.total}, with {web.unused} unused")  // 1.90 of 4.60, with 0.75 unused
}
```

[src/report.stet](src/report.stet) lays out a bill or one statement as text. For a statement's "of which" lines, pass `by_pool: report.names_pools(bill)`.

To match an invoice, pass `invoice: :given(427.30)` to `bill`. Check an amount from outside with `Invoice.of`, which is none if it's negative or over the limit. `bill` takes no optional, so the call won't compile until you've dealt with that none:

```stet
type BadInvoice { amount: chargeback.Money }

fn bill_for(machines: [Machine], records: [Record], amount: chargeback.Money) -> chargeback.Bill {
  checked = chargeback.Invoice.of(amount) else fail BadInvoice { amount }
  chargeback.bill(machines, records, invoice: :given(checked))
}
```

## What's proved

`stet prove` checks these promises for every call of `bill` that doesn't panic. They're stated as claims in [src/chargeback.stet](src/chargeback.stet), which compare its answer with a second statement of the rules that the code doesn't use.

- **The bill adds up.** The teams' bills and the unassigned remainder equal the cluster's bill to the cent, and so do the pools' totals. Every statement and every pool adds up too, and no amount is negative.
- **The total is right.** It's the machines' cost to the nearest cent, or exactly the invoice if there is one.
- **A workload is charged as steps 1 and 2 say.** Its charge reaches its own team, under its own name and the right headings.
- **A machine is never overcharged.** The charges on it never come to more than it cost, in any pool.
- **Idle and shared costs are spread as the policy says.** A team pays none of a pool's idle cost unless it ran there, has a weight above 0 that the pool follows, or shares `default` evenly.
- **Nobody is left out.** Each team with a record or a weight gets one statement, unless it's a system team, and nobody else does. Each pool is listed once, with what it cost and where that went. An invoice's difference counts in `default` alone.
- **Good input is billed.** `bill` refuses its input in the cases under [When a bill is refused](#when-a-bill-is-refused), and in no others.

Costs are worked out in a unit far smaller than a cent, and are rounded to cents at the end. It's proved that each amount for a team, a workload or a pool is less than a cent from what was worked out, as are the unassigned idle and shared costs, and that whoever owes nothing pays nothing. For a team's shares and its total, that bound allows a further 10^-22 of a cent for each team in each cost that's spread.

These bounds on the smaller errors are also proved:

- The price of a millicore or a MiB is within one part in 10^30 of exact.
- A record's charge for a resource is within 2 × 10^-18 an hour of its exact fraction of that resource's price, and so is the part that it used.
- With under 100,000 teams and 10^11 pools, rounding to cents moves a team's total by less than 0.999999 of a cent.

## What's only tested

`stet test --scripts` runs the tests. They cover these things, which no proof does:

- **Each amount is less than a cent from what exact arithmetic gives.** The proofs don't add the small errors up over a team's records, or follow them through a spread. So bills are compared with a model in exact fractions, on generated clusters that reach the limits of size and price.
- It makes no difference to reorder the input, or to cut a record into shorter ones with the same figures.
- An invoice equal to the machines' cost gives the same amounts as no invoice, and the none from a failed check can't be passed as an invoice.
- Each machine row is put in the pool that it names. The promises above are proved of whichever pool it's put in.
- Spare cents go to the largest fractions, and ties are settled in a fixed order. The first of those is proved of the function that rounds, but it isn't proved that every level of a bill goes through it.
- Bad names and numbers are refused, and the policy's defaults and the limits have the values given here.
- A refusal names the right problem and amounts, and statements, workloads and pools come in order.
- Every nonblank line after a file's header is read as a row of its own, or the bill is refused.
- The command reads its files and options correctly, writes the right text or JSON, and exits with the right code.

Overflow and the code's other internal checks aren't ruled out by proof. They're checked as the program runs, where one that failed would panic, and they're tested with extreme inputs.
