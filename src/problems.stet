// The reasons to refuse a bill. Carrying on past any of them would charge somebody wrongly.
import ./inputs { Machine, Name, Record }
import ./money { Money }

pub type Problem =
  | priced_twice(Machine)
  | unpriced_time(Record)
  | recorded_twice(Record)
  | unknown_machine(Record)
  | bill_too_large
  | unknown_pool(Name)
  | team_has_no_weight(Name)
  | system_team_has_weight(Name)
  | invoice_too_low(lowest: Money, machines_cost: Money)

pub Problem is Shown {
  fn text(self) -> Text {
    match self {
      :priced_twice(machine) => "machine {machine.name} has two prices at {machine.start}"
      :unpriced_time(record) => "{describe(record)}: the machine has no price for some of that time"
      :recorded_twice(record) => "{describe(record)}: it overlaps another record of that workload"
      :unknown_machine(record) => "{describe(record)}: there's no such machine"
      :bill_too_large => "the machines cost more than {money.max_bill.text().with_commas()}"
      :unknown_pool(pool) => "the policy names pool {pool}, but no machine is in it"
      :team_has_no_weight(team) => "team {team} needs a weight in the policy, even if it's 0"
      :system_team_has_weight(team) => "{team} is a system team, so it can't have a weight"
      :invoice_too_low(lowest, cost) => "the invoice is too far below the machines' cost of "
        + "{cost.text().with_commas()}, and must be at least {lowest.text().with_commas()}"
    }
  }
}

fn describe(record: Record) -> Text {
  "{record.team}/{record.workload} on {record.machine} from {record.start} to {record.end}"
}
