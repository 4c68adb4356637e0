// A small cluster with round figures, for seeing who pays for idle capacity and shared services.
import ../chargeback { Invoicing, Policy, Record, Spread }
import ../inputs { Name }
import ../policies { Weight }
import ./samples { eight_gib_a_core, machine, record }

// Of the 24 that the machine costs, web is charged 6, data 2 and system 4, and 12 is idle.
pub fn busy() -> List<Record> {
  [
    record("web", 0, 1, cores: (3, 1)),
    record("data", 1, 2, cores: (1, 1)),
    record("system", 0, 2, cores: (1, 0)),
  ]
}

pub fn spread_by(idle: Spread, shared: Spread, weights: [(Name, Weight)] = []) -> Policy {
  Policy { system_teams: ["system"], idle, shared, weights: Map.of_pairs(weights) }
}

// Returns "team idle shared" for each statement, and then the same for the remainder.
pub fn overheads(policy: Policy, records: [Record], invoice: Invoicing = :absent) -> List<Text> {
  eight_gib = Policy { ..policy, price_split: eight_gib_a_core }
  bill = chargeback.bill([machine("a", 0, 2, 12)], records, eight_gib, invoice)
  bill.statements.map(each => "{each.team} {each.idle} {each.shared}")
    + ["nobody {bill.unassigned.idle} {bill.unassigned.shared}"]
}
