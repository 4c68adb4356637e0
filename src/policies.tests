// Who pays for idle capacity and shared services under each policy, and which policies are refused.
import ./chargeback
import ./inputs { Record }
import ./testing/overheads { busy, overheads, spread_by }
import ./testing/samples { eight_gib_a_core, machine, record }

// Returns "team pool idle" for each share. Each machine costs 24. On the one in `default`, web is
// charged 6, data 2 and system 4. On the one in gpu, ml is charged 6 and data 2.
fn idle_shares(policy: Policy) -> List<Text> {
  machines = [machine("a", 0, 2, 12), machine("g", 0, 2, 12, pool: "gpu")]
  on_gpu = [record("ml", 0, 1, cores: (3, 3)), record("data", 0, 1, cores: (1, 1))]
  records = busy() + on_gpu.map(job => Record { ..job, machine: "g" })
  eight_gib = Policy { ..policy, price_split: eight_gib_a_core, system_teams: ["system"] }
  bill = chargeback.bill(machines, records, eight_gib)
  bill.statements.flat_map(
    each => each.idle_by_pool.map(line => "{each.team} {line.pool} {line.idle}")
  ) + bill.unassigned.idle_by_pool.map(line => "nobody {line.pool} {line.idle}")
}

fn weights_of(teams: [Name]) -> Weights { Map.of(teams, team => (team, Weight(1))) }

test "idle capacity and shared services each follow their own policy" {
  expect overheads(spread_by(:by_charges, :evenly), busy())
    == ["data 3.00 2.00", "web 9.00 2.00", "nobody 0.00 0.00"]
  expect overheads(spread_by(:unassigned, :by_charges), busy())
    == ["data 0.00 1.00", "web 0.00 3.00", "nobody 12.00 0.00"]
}

test "weights can exempt a team, or bill one that ran nothing" {
  expect overheads(
    spread_by(:by_weights, :unassigned, [("web", 0), ("data", 1), ("lab", 2)]),
    busy(),
  ) == ["data 4.00 0.00", "lab 8.00 0.00", "web 0.00 0.00", "nobody 0.00 4.00"]
}

test "with nobody to pay, the costs stay unassigned" {
  only_system = [record("system", 0, 2, cores: (1, 0))]
  expect overheads(spread_by(:evenly, :by_charges), only_system) == ["nobody 20.00 4.00"]
  expect overheads(Policy {}, [record("web", 0, 2)]) == ["web 0.00 0.00", "nobody 24.00 0.00"]
}

test "weights have to name every team but the system's" {
  expect overheads(
    spread_by(:by_weights, :evenly, [("web", 1), ("dta", 1)]),
    busy(),
  ) fails :team_has_no_weight("data")
  expect overheads(
    spread_by(:evenly, :evenly, [("system", 1)]),
    busy(),
  ) fails :system_team_has_weight("system")
}

test "every system team's workloads are shared, however the teams are listed" {
  system_teams: List<Name> = ["absent", "system", "system", "data"]
  expect overheads(Policy { system_teams }, busy()) == ["web 12.00 6.00", "nobody 0.00 0.00"]
}

test "a weight counts to its last decimal place" {
  (web, data) = each((500, 1500), (1, 3))
  weights: List<(Name, Weight)> = [("web", Weight.units(web)), ("data", Weight.units(data))]
  expect overheads(spread_by(:by_weights, :by_weights, weights), busy())
    == ["data 9.00 3.00", "web 3.00 1.00", "nobody 0.00 0.00"]
}

test "by default, idle capacity and shared services both follow the teams' charges" {
  expect overheads(Policy { system_teams: ["system"] }, busy())
    == ["data 3.00 1.00", "web 9.00 3.00", "nobody 0.00 0.00"]
}

test "a pool's idle cost follows the charges in that pool alone" {
  expect idle_shares(Policy {})
    == ["data default 3.00", "data gpu 4.00", "ml gpu 12.00", "web default 9.00"]
}

test "an even spread counts the teams that ran in a pool, but every team in default" {
  expect idle_shares(Policy { idle: :evenly })
    == ["data default 4.00", "data gpu 8.00", "ml default 4.00", "ml gpu 8.00", "web default 4.00"]
}

test "whatever a pool leaves out comes from the top level" {
  top = Policy { idle: :by_weights, weights: weights_of(["data", "ml", "web"]) }
  pools: List<(Name, PoolPolicy)> = [
    ("default", PoolPolicy { price_split: :processor_percent(100) }),
    ("gpu", PoolPolicy { weights: weights_of(["web"]) }),
  ]
  expect idle_shares(Policy { ..top, pools: Map.of_pairs(pools) })
    == ["data default 2.00", "ml default 2.00", "web default 2.00", "web gpu 16.00"]
}

test "no top-level weight is needed if nothing follows them, and empty weights leave nobody to pay" {
  var policy = Policy { idle: :by_weights }
  policy.pools["default"] = PoolPolicy { idle: :by_charges }
  policy.pools["gpu"] = PoolPolicy { weights: weights_of([]) }
  expect idle_shares(policy) == ["data default 3.00", "web default 9.00", "nobody gpu 16.00"]
}

test "a team with only a pool's weight shares default evenly, and can need a top-level weight" {
  var policy = Policy { idle: :evenly, weights: weights_of(["data", "ml", "web"]) }
  policy.pools["gpu"] = PoolPolicy { weights: weights_of(["lab"]) }
  expect idle_shares(policy).filter(line => line.starts_with("lab")) == ["lab default 3.00"]
  expect idle_shares(Policy { ..policy, idle: :by_weights }) fails :team_has_no_weight("lab")
  expect idle_shares(Policy { ..policy, shared: :by_weights }) fails :team_has_no_weight("lab")
}

test "a row that lasts no time is enough to make a pool" {
  var policy = Policy {}
  policy.pools["gpu"] = PoolPolicy {}
  bill = chargeback.bill([machine("a", 1, 1, 12, pool: "gpu")], [], policy)
  expect bill.pools.map(each => "{each.pool} {each.total}") == ["gpu 0.00"]
}
