# Cluster cost chargeback

A library, with a small command, that passes a shared container cluster's bill on to its teams. Each team's statement separates used capacity, unused reservations, idle machines and shared services.

1. Each machine's price is divided between its processor and its memory.
2. In each interval, a workload pays for the greater of what it reserved and what it used. If that comes to more of a resource than the machine has, the charges for that resource are scaled down to its cost.
3. What's left of the machines is idle. That, and the system teams' workloads, are spread by policy.

## The command

    stet build
    tmp/main example/machines.csv example/records.csv --policy example/policy.json

It prints this summary, and then each team's statement ([example/bill.txt](example/bill.txt)). `--json` writes the same amounts for programs.

    Team           Used  Unused   Idle  Shared   Total
    data          56.19    7.50  36.08    2.44  102.21
    web           75.61   81.32  88.88    4.88  250.69
    (unassigned)                  0.00    0.00    0.00
    Cluster bill                                352.90

It exits with 1 if it refuses the input, 2 for a wrong option or a file that it can't read, and 3 if output was lost. Three million records take about 3 seconds and 1.1 GB.

**[Machines](example/machines.csv)** have a row for each period in which a machine had one size and one price. **[Records](example/records.csv)** say what a workload reserved on a machine between two times, and what it used on average. Times are in RFC 3339, and needn't line up with each other. Prices have up to 6 decimal places, and millicores and MiB up to 3. Other columns are ignored.

**The [policy](example/policy.json)** is optional, and so is each of its fields.

| Field | Meaning | Default |
|-|-|-|
| `price_split` | `{"gib_per_core": 7.5}` prices a core the same as 7.5 GiB. `{"processor_percent": 60}` gives the processor 60% of every price. | 7.5 GiB per core |
| `system_teams` | The teams whose workloads are shared services. | none |
| `idle`, `shared` | How each is spread: `"by_charges"` (in proportion to each team's used and unused cost), `"evenly"`, `"by_weights"` or `"unassigned"`. | `"by_charges"` |
| `weights` | A number for each team, for `"by_weights"`. | none |

## The library

Import [src/chargeback.stet](src/chargeback.stet). `bill` does no input or output. It returns a [`Bill`](src/bills.stet) or fails with a [`Problem`](src/problems.stet), and [src/report.stet](src/report.stet) lays out a bill or one statement as text.

```stet
import ./chargeback { Machine, Policy, Record }

fn main() {
  start = Moment.epoch()
  end = start + 10h
  node = Machine { name: "node", start, end, millicores: 4000, mib: 16384, hourly_price: 0.46 }
  api = Record {
    team: "web", workload: "api", machine: "node", start, end,
    millicores_reserved: 2000, millicores_used: 1000, mib_reserved: 4096, mib_used: 4096,
  }

  bill = chargeback.bill([node], [api], Policy { idle: :unassigned })
  web = bill.statements[0]
  Console.print("{web.total} of {bill.total}, with {web.unused} unused")  // 1.90 of 4.60, with 0.75 unused
}
```

## What's proved, and what's tested

Proved, of every bill that the library returns:
- The cluster's bill is its machines' prices times their hours, to the nearest cent.
- Team bills plus the unassigned remainder equal it exactly.
- Each statement's four headings add up to its total and none is negative, and its workloads add up to its used and unused costs.

Proved of one step each:
- A machine's processor and memory rates add up to its price.
- The workloads on a machine are never charged more than it cost over the time billed, before rounding to cents.
- Given the intervals that a workload ran in, it pays for the greater of its reservation and its use, at the same unit price as the others there. Finding those intervals is only tested.
- A policy neither makes nor loses money, and a cost is divided in proportion to the weights that it's given. Choosing those weights is only tested.
- Rounding moves a team's total by less than a cent.

Only tested, mostly against an hour-by-hour model on generated clusters: the ratio between processor and memory; that each amount lands on the right team, workload and heading; that no workload's line is negative; that overlapping or unpriced records are refused; and that the order of the input doesn't matter. Reading and writing files are tested by example. Overflow isn't ruled out by proof. It's checked at run time, and tested with extreme inputs.
