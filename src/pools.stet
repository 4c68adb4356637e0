// Where one node pool's cost has gone, before anything is spread or rounded to cents.
import ./dues { Column, Pool }
import ./inputs { Name, Record }
import ./money { Cost }
import ./timeline { Charges }

pub data PoolAccount {
  teams: Map<Name, Charges> = Map(),  // Those that ran here, even if they were charged nothing.
  idle: Cost = 0,
}

// What one team was charged in a column, or what all of them were.
pub spec fn PoolAccount.amount(self, team: Name?, column: Column) -> Int {
  name = team else return @teams.values().sum(each => each.part(column))
  if @teams.get(name) is some(charges) { charges.part(column) } else { 0 }
}

// True if this account is `before` with the dues of those records added.
pub spec fn PoolAccount.adds_dues(
  self,
  before: PoolAccount,
  pool: Pool,
  records: [Record],
) -> Bool {
  (every team: Name {
    @teams.has(team) == (before.teams.has(team) or records.count(each => each.team == team) > 0)
  })
    and every team: Name? {
      every column: Column {
        @amount(team, column)
          == before.amount(team, column) + records.sum(record => {
            if team is none or team == record.team { pool.due_for(record, column) } else { 0 }
          })
      }
    }
}

pub spec fn PoolAccount.holds_dues(self, pool: Pool) -> Bool {
  @adds_dues(PoolAccount {}, pool, pool.records) and @idle == pool.idle()
}

pub spec fn PoolAccount.exact_charges(self) -> Int {
  @teams.values().sum(each => each.exact_total())
}

pub fn PoolAccount.charges(self) -> Cost {
  claim result == @exact_charges()

  @teams.values().sum(each => each.total())
}

pub fn PoolAccount.add(edit self, team: Name, charges: Charges) {
  claim @idle == old @idle
  claim every name: Name { @teams.has(name) == (name == team or (old @teams).has(name)) }
  claim every name: Name? {
    every column: Column {
      added = if name is none or name == team { charges.part(column) } else { 0 }
      @amount(name, column) == (old self).amount(name, column) + added
    }
  }

  @teams.get_or_insert(team, Charges {}).add(charges)
}
