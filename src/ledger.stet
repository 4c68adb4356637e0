// The books: where all of a cluster's cost has gone, before anything is rounded to cents.
import big { Integer }
import ./dues { Cluster, Column, Heading, Payer }
import ./inputs { Name, Record }
import ./money { Cost, Money }
import ./pools { PoolAccount, Shared }
import ./pricing { exact_cost }
import ./timeline { Charges }

// The costs that no team's own workloads account for. The idle cost is kept by pool.
pub data Overhead { idle: Map<Name, Cost> = Map(), shared: Cost = 0 }

// One of those costs: a pool's idle cost, or the whole cluster's shared services.
pub type Burden = idle(Name) | shared

pub spec fn Overhead.exact_idle(self) -> Int { @idle.values().sum() }
pub spec fn Overhead.exact_total(self) -> Int { @exact_idle() + @shared }

pub fn Overhead.total_idle(self) -> Cost {
  claim result == @exact_idle()

  @idle.values().sum()
}

pub fn Overhead.part(self, burden: Burden) -> Cost {
  match burden {
    :idle(pool) => @idle.get(pool) else 0
    :shared => @shared
  }
}

pub fn Overhead.add(edit self, burden: Burden, change: i128) {
  claim @exact_total() == (old self).exact_total() + change
  claim every other: Burden {
    @part(other) == (old self).part(other) + if other == burden { change } else { 0 }
  }

  match burden {
    :idle(pool) => @idle.get_or_insert(pool, 0) += change
    :shared => @shared += change
  }
}

pub data Account {
  team: Name,
  workloads: Map<Name, Charges> = Map(),
  overhead: Overhead = Overhead {},
}

pub spec fn Account.exact_charges(self) -> Int {
  @workloads.values().sum(each => each.exact_total())
}

pub spec fn Account.exact_total(self) -> Int { @exact_charges() + @overhead.exact_total() }

// What one workload was charged in a column, or what all of them were.
pub spec fn Account.amount(self, workload: Name?, column: Column) -> Int {
  name = workload else return @workloads.values().sum(each => each.part(column))
  if @workloads.get(name) is some(charges) { charges.part(column) } else { 0 }
}

pub spec fn Account.under(self, heading: Heading) -> Int {
  @amount(none, Column { resource: :processor, heading })
    + @amount(none, Column { resource: :memory, heading })
}

pub spec fn Account.lists(self, workload: Name?) -> Bool {
  if workload is some(name) { @workloads.has(name) } else { true }
}

// True if the account has its team's workloads and no others, each charged its due.
pub spec fn Account.holds_dues(self, cluster: Cluster) -> Bool {
  @exact_charges() == cluster.charges([@team])
    and (every name: Name {
      @workloads.has(name) == cluster.has_record(Payer { team: @team, workload: name })
    })
    and every workload: Name? {
      every column: Column {
        @amount(workload, column) == cluster.due(Payer { team: @team, workload }, column)
      }
    }
}

// What the team's own workloads were charged.
pub fn Account.charges(self) -> Cost {
  claim result == @exact_charges()

  @workloads.values().sum(each => each.total())
}

// The same before it was rounded, in parts of a Cost.
pub fn Account.unrounded_charges(self) -> Integer {
  claim result.value() == @under(:unrounded)

  var parts = Integer.from_int(0)
  for _, each in @workloads {
    parts = parts.add(each.processor.unrounded).add(each.memory.unrounded)
  }

  parts
}

pub fn Account.total(self) -> Cost {
  claim result == @exact_total()

  @charges() + @overhead.total_idle() + @overhead.shared
}

pub data Ledger {
  accounts: Map<Name, Account> = Map(),
  unassigned: Overhead = Overhead {},
  pools: Map<Name, PoolAccount> = Map(),  // The same cost again, by where it arose.
}

pub spec fn Ledger.exact_total(self) -> Int {
  @accounts.values().sum(account => account.exact_total()) + @unassigned.exact_total()
}

pub spec fn Ledger.pools_total(self) -> Int { @pools.values().sum(pool => pool.exact_total()) }

pub fn Ledger.rounded_total(self) -> Money {
  claim money.is_nearest_cent(result, @pools_total())

  var total: Cost = 0
  for _, pool in @pools { total += pool.total() }
  money.round(total)
}

pub spec fn Ledger.amount(self, payer: Payer, column: Column) -> Int {
  if @accounts.get(payer.team) is some(account) {
    account.amount(payer.workload, column)
  } else {
    0
  }
}

pub spec fn Ledger.lists(self, payer: Payer) -> Bool {
  @accounts.get(payer.team) is some(account) and account.lists(payer.workload)
}

pub spec fn Ledger.is_filed_by_team(self) -> Bool {
  every team, account in @accounts { account.team == team }
}

// True if no account has a share of any overhead yet.
pub spec fn Ledger.is_unspread(self) -> Bool {
  @is_filed_by_team() and every _, account in @accounts {
    account.overhead.idle.is_empty() and account.overhead.shared == 0
  }
}

// True if the books hold every record's due, under its own team, workload and column, and nothing
// else but the idle cost.
pub spec fn Ledger.holds_dues(self, cluster: Cluster) -> Bool {
  (every name: Name { @unassigned.part(:idle(name)) == cluster.pool(name).idle() })
    and @unassigned.shared == 0
    and (every payer: Payer { @lists(payer) == cluster.has_record(payer) })
    and every payer: Payer {
      every column: Column { @amount(payer, column) == cluster.due(payer, column) }
    }
}

// True if each account has its own team's dues. Unlike `holds_dues`, it lets accounts come and go.
pub spec fn Ledger.holds_only_dues(self, cluster: Cluster) -> Bool {
  @is_filed_by_team() and every _, account in @accounts { account.holds_dues(cluster) }
}

// True if each pool is listed with its dues, and with its part of what's shared.
pub spec fn Ledger.has_pools_of(self, cluster: Cluster, shared: Shared) -> Bool {
  (every name: Name {
    @pools.has(name) == (cluster.pools().has(name) or shared.part_in(name).difference != 0)
  })
    and @pools_total() == cluster.machines.sum(exact_cost) + shared.difference
    and every name, account in @pools {
      account.holds_dues(cluster.pool(name), shared.part_in(name))
    }
}

pub fn Ledger.add_record(edit self, record: Record, charges: Charges) {
  claim @exact_total() == (old self).exact_total() + charges.exact_total()
  claim identical(@unassigned, old @unassigned) and identical(@pools, old @pools)
  claim if (old self).is_unspread() { @is_unspread() }
  claim every payer: Payer {
    @lists(payer) == ((old self).lists(payer) or payer.owns(record))
  }

  claim every payer: Payer {
    every column: Column {
      @amount(payer, column)
        == (old self).amount(payer, column)
          + if payer.owns(record) { charges.part(column) } else { 0 }
    }
  }

  edit account = @accounts.get_or_insert_by(record.team, () => Account { team: record.team })
  account.add(record.workload, charges)
}

fn Account.add(edit self, workload: Name, charges: Charges) {
  claim @team == old @team and @overhead == old @overhead
  claim @exact_charges() == (old self).exact_charges() + charges.exact_total()
  claim every name: Name {
    @workloads.has(name) == (name == workload or (old @workloads).has(name))
  }

  claim every name: Name? {
    every column: Column {
      added = if name is none or name == workload { charges.part(column) } else { 0 }
      @amount(name, column) == (old self).amount(name, column) + added
    }
  }

  @workloads.get_or_insert(workload, Charges {}).add(charges)
}

pub fn Ledger.burdens(self) -> List<Burden> {
  claim result.all_distinct(burden => burden) and result.has(:shared)
  claim every pool: Name { result.has(:idle(pool)) == @pools.has(pool) }

  @pools.keys().map(pool => Burden.idle(pool)) + [:shared]
}
