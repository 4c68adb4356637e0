// The reasons to refuse a bill. Carrying on past any of them would charge somebody wrongly.
import ./inputs { Machine, Record }

pub type Problem = priced_twice(Machine) | unpriced_time(Record) | recorded_twice(Record)

pub Problem is Shown {
  fn text(self) -> Text {
    match self {
      :priced_twice(machine) => "machine {machine.name} has two prices at {machine.start}"
      :unpriced_time(record) => "{describe(record)}: the machine has no price for some of that time"
      :recorded_twice(record) => "{describe(record)}: it overlaps another record of that workload"
    }
  }
}

fn describe(record: Record) -> Text {
  "{record.team}/{record.workload} on {record.machine} from {record.start} to {record.end}"
}
