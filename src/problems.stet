// The reasons to refuse a bill. Carrying on past any of them would charge somebody wrongly.
import ./inputs { Machine, Record }
import ./money

pub type Problem =
  | priced_twice(Machine)
  | unpriced_time(Record)
  | recorded_twice(Record)
  | unknown_machine(Record)
  | bill_too_large

pub Problem is Shown {
  fn text(self) -> Text {
    match self {
      :priced_twice(machine) => "machine {machine.name} has two prices at {machine.start}"
      :unpriced_time(record) => "{describe(record)}: the machine has no price for some of that time"
      :recorded_twice(record) => "{describe(record)}: it overlaps another record of that workload"
      :unknown_machine(record) => "{describe(record)}: there's no such machine"
      :bill_too_large => "the machines cost more than {money.max_bill.text().with_commas()}"
    }
  }
}

fn describe(record: Record) -> Text {
  "{record.team}/{record.workload} on {record.machine} from {record.start} to {record.end}"
}
