// What each record should be charged, stated a millisecond at a time and straight from the input.
// Only claims use this. It has no intervals or meters, and mustn't come to share them with the
// code.
import ./inputs { Machine, Record }
import ./meter { parts_per_cost }
import ./pricing { PriceSplit, hourly_rate }
import ./validity { applies_at }

pub type Resource = processor | memory
pub type Heading = used | unused

// One of the four amounts on a workload's line.
pub data Column { resource: Resource, heading: Heading }

pub spec fn capacity(machine: Machine, resource: Resource) -> Int {
  match resource {
    :processor => machine.millicores.units
    :memory => machine.mib.units
  }
}

pub spec fn rate(machine: Machine, split: PriceSplit, resource: Resource) -> Int {
  match resource {
    :processor => split.processor_rate(machine)
    :memory => hourly_rate(machine) - split.processor_rate(machine)
  }
}

pub spec fn reserved(record: Record, resource: Resource) -> Int {
  match resource {
    :processor => record.millicores_reserved.units
    :memory => record.mib_reserved.units
  }
}

pub spec fn used(record: Record, resource: Resource) -> Int {
  match resource {
    :processor => record.millicores_used.units
    :memory => record.mib_used.units
  }
}

// A workload is weighed by the greater of its reservation and its use.
pub spec fn weight(record: Record, resource: Resource) -> Int {
  max(reserved(record, resource), used(record, resource))
}

pub spec fn load(records: [Record], resource: Resource, ms: Int) -> Int {
  records.sum(each => if each.start.ms() <= ms < each.end.ms() {
    weight(each, resource)
  } else {
    0
  })
}

// One machine's periods, and the records of what ran on it.
pub spec data Host { periods: List<Machine>, records: List<Record>, split: PriceSplit }

// What one unit costs during the millisecond `ms`, in parts of a Cost. If the machine is
// overcommitted, its price is divided by the load in place of its capacity.
pub spec fn Host.price_at(self, resource: Resource, ms: Int) -> Int {
  @periods.sum(period => {
    units = max(capacity(period, resource), load(@records, resource, ms))
    if applies_at(period, ms) { rate(period, @split, resource) * parts_per_cost / units } else { 0 }
  })
}

pub spec fn Host.price_for(self, record: Record, resource: Resource) -> Int {
  range_list(record.start.ms(), record.end.ms()).sum(ms => @price_at(resource, ms))
}

// What the record is charged in that column, as a Cost.
pub spec fn Host.due(self, record: Record, column: Column) -> Int {
  opaque

  Column { resource, heading } = column
  price = @price_for(record, resource)
  for_use = used(record, resource) * price / parts_per_cost
  match heading {
    :used => for_use
    :unused => weight(record, resource) * price / parts_per_cost - for_use
  }
}
