// Where one node pool's cost has gone, before anything is spread or rounded to cents.
import ./dues { Column, Heading, Payer, Pool }
import ./inputs { Name, Record }
import ./invoices
import ./money { Cost }
import ./timeline { Charges }

pub data PoolAccount {
  teams: Map<Name, Charges> = Map(),  // Those that ran here, even if they were charged nothing.
  idle: Cost = 0,
  shared: Cost = 0,
}

// What one team was charged in a column, or what all of them were.
pub spec fn PoolAccount.amount(self, team: Name?, column: Column) -> Int {
  name = team else return @teams.values().sum(each => each.part(column))
  if @teams.get(name) is some(charges) { charges.part(column) } else { 0 }
}

pub spec fn PoolAccount.under(self, heading: Heading) -> Int {
  @amount(none, Column { resource: :processor, heading })
    + @amount(none, Column { resource: :memory, heading })
}

pub spec fn PoolAccount.exact_total(self) -> Int {
  @under(:used) + @under(:unused) + @idle + @shared
}

// True if this account is `before` with the dues of those records added.
pub spec fn PoolAccount.adds_dues(
  self,
  before: PoolAccount,
  pool: Pool,
  records: [Record],
) -> Bool {
  @shared == before.shared
    and (every team: Name {
      @teams.has(team) == (before.teams.has(team) or records.count(each => each.team == team) > 0)
    })
    and every team: Name? {
      every column: Column {
        @amount(team, column)
          == before.amount(team, column) + records.sum(record => {
            if team is none or team == record.team { pool.due_for(record, column) } else { 0 }
          })
      }
    }
}

// What has been counted as shared services so far: those teams' charges, and an invoice's
// difference as it was booked.
pub spec data Shared { system_teams: List<Name> = [], difference: Int = 0 }

pub spec fn nothing_shared() -> Shared { Shared {} }

pub spec fn Shared.part_in(self, pool: Name) -> Shared {
  Shared { ..self, difference: invoices.part_in(pool, @difference) }
}

// True if each paying team that ran in the pool has its due, and the rest is idle or shared.
pub spec fn PoolAccount.holds_dues(self, pool: Pool, shared: Shared) -> Bool {
  Shared { system_teams, difference } = shared
  @idle == pool.idle()
    and @shared == pool.charges(system_teams) + difference
    and @exact_total() == pool.cost() + difference
    and (every column: Column {
      @amount(none, column) == pool.due_except(system_teams, column)
    })
    and (every team: Name {
      @teams.has(team) == (pool.has_record(Payer { team }) and not system_teams.has(team))
    })
    and every team, charges in @teams {
      every column: Column { charges.part(column) == pool.due(Payer { team }, column) }
    }
}

pub fn PoolAccount.used(self) -> Cost {
  claim result == @under(:used)

  @teams.values().sum(each => each.processor.used + each.memory.used)
}

pub fn PoolAccount.unused(self) -> Cost {
  claim result == @under(:unused)

  @teams.values().sum(each => each.processor.unused + each.memory.unused)
}

pub fn PoolAccount.total(self) -> Cost {
  claim result == @exact_total()

  @used() + @unused() + @idle + @shared
}

pub fn PoolAccount.add(edit self, team: Name, charges: Charges) {
  claim @shared == old @shared
  claim every name: Name { @teams.has(name) == (name == team or (old @teams).has(name)) }
  claim every name: Name? {
    every column: Column {
      added = if name is none or name == team { charges.part(column) } else { 0 }
      @amount(name, column) == (old self).amount(name, column) + added
    }
  }

  @teams.get_or_insert(team, Charges {}).add(charges)
}
