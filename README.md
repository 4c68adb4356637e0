# Cluster cost chargeback

A library, with a small command, that passes a shared container cluster's bill on to its teams. Each team's statement separates used capacity, unused reservations, idle machines and shared services.

1. Each machine's price is divided between its processor and its memory.
2. In each interval, a workload pays for the greater of what it reserved and what it used. If that comes to more of a resource than the machine has, the charges for that resource are scaled down to its cost.
3. What's left of the machines is idle. That, and the system teams' workloads, are spread by policy.

## The command

    stet build
    tmp/main example/machines.csv example/records.csv --policy example/policy.json

It prints this summary, and then each team's statement ([example/bill.txt](example/bill.txt)). `--json` writes the same amounts for programs.

    Team           Used  Unused   Idle  Shared   Total
    data          56.19    7.50  36.08    2.44  102.21
    web           75.61   81.32  88.88    4.88  250.69
    (unassigned)                  0.00    0.00    0.00
    Cluster bill                                352.90

It exits with 1 if it refuses the input, 2 for a wrong option or a file that it can't read, and 3 if output was lost. Three million records take about 3 seconds and 1.1 GB, or 7 seconds and 2.5 GB if each is a different workload.

**[Machines](example/machines.csv)** have a row for each period in which a machine had one size and one price. **[Records](example/records.csv)** say what a workload reserved on a machine between two times, and what it used on average. A burst above the reservation is only charged if it shows in that average, so shorter records catch more. Times are in RFC 3339, and needn't line up with each other. Prices have up to 6 decimal places, and millicores and MiB up to 3. Other columns are ignored.

**The [policy](example/policy.json)** is optional, and so is each of its fields.

| Field | Meaning | Default |
|-|-|-|
| `price_split` | `{"gib_per_core": 7.5}` prices a core the same as 7.5 GiB. `{"processor_percent": 60}` gives the processor 60% of every price. | 7.5 GiB per core |
| `system_teams` | The teams whose workloads are shared services. | none |
| `idle`, `shared` | How each is spread: `"by_charges"` (in proportion to each team's used and unused cost), `"evenly"`, `"by_weights"` or `"unassigned"`. | `"by_charges"` |
| `weights` | A number for each team, for `"by_weights"`. | none |

## The library

Import [src/chargeback.stet](src/chargeback.stet). `bill` does no input or output. It returns a [`Bill`](src/bills.stet) or fails with a [`Problem`](src/problems.stet), and [src/report.stet](src/report.stet) lays out a bill or one statement as text.

```stet
import ./chargeback { Machine, Policy, Record }

fn main() {
  start = Moment.epoch()
  end = start + 10h
  node = Machine { name: "node", start, end, millicores: 4000, mib: 16384, hourly_price: 0.46 }
  api = Record {
    team: "web", workload: "api", machine: "node", start, end,
    millicores_reserved: 2000, millicores_used: 1000, mib_reserved: 4096, mib_used: 4096,
  }

  bill = chargeback.bill([node], [api], Policy { idle: :unassigned })
  web = bill.statements[0]
  Console.print("{web.total} of {bill.total}, with {web.unused} unused")  // 1.90 of 4.60, with 0.75 unused
}
```

## What's proved, and what's tested

The main claims are on `bill`, in [src/chargeback.stet](src/chargeback.stet). They compare its answer with a second statement of the rules, which the code doesn't use: [what input is valid](src/validity.stet), [what each record is due](src/dues.stet), a millisecond at a time, and [what a policy passes on](src/sharing.stet).

Proved, of every call that doesn't panic:
- `bill` refuses its input if, and only if, a machine has two prices at once, a workload's records overlap on a machine, a record has an unlisted machine or unpriced time, the bill is over its limit, a system team has a weight, or a team lacks one that the policy needs.
- The cluster's bill is its machines' prices times their hours, to the nearest cent. Team bills plus the unassigned remainder equal it exactly.
- Every statement adds up. No amount is negative, down to a workload's lines and the remainder's two parts.
- Each team with a record or a weight gets one statement, unless it's a system team, and nobody else does. It has one line for each of that team's workloads.
- A record is due the greater of its reservation and its use, at the price that the split gives each resource, scaled down while that resource is overcommitted. A machine's records are never due more than it cost. That's before rounding to cents.
- Each used or unused amount, of a team or a workload, is less than a cent from what its own records are due. If they're due nothing, it's 0.
- The idle cost is what no record is due, and the shared cost is what the system teams' records are. Each is divided by the weights that its policy gives, or stays unassigned if those are all 0. A team's shares and its total are less than a cent from that, give or take 10^-22 of a cent for each team. With no weight, or no cost to share, its share is 0.

Proved of rounding:
- The price of a millicore or a MiB is within one part in 10^30 of exact, however cheap, lopsided or overcommitted its machine is.
- Given a resource's price, what a record is due for its use, and for its use and reservation together, differs from its exact fraction of that price by at most 2 × 10^-18 an hour, whatever the sizes.
- With under 100,000 teams, rounding to cents moves a team's total by less than 0.999999 of a cent, which leaves room for that.
- The function that rounds a total's parts gives spare cents to the largest fractions, give or take a billionth of a cent. It isn't proved that every level of a bill goes through it.

The proofs stop there. They don't add those small errors up over a team's records, or follow them through a spread. So it's only tested that each amount is less than a cent from what exact arithmetic gives. That test uses a model in exact fractions, on generated clusters that reach the limits of size and price, and last from milliseconds to millennia.

Also only tested:
- that it makes no difference to reorder the input, or to cut a record into shorter ones with the same figures
- who wins a tie
- which names and numbers a machine or a record may have
- the policy's defaults, and the value of the bill's limit
- which problem a refusal names, and the order of statements and workloads
- reading the files, writing text or JSON, and the exit codes

Overflow and the code's other internal checks aren't ruled out by proof. They're checked at run time, where one that failed would panic, and tested with extreme inputs.
