import ./charging
import ./checks
import ./dues { Cluster }
import ./testing/samples { machine, record }

test "what doesn't divide goes to the first team by name, whatever the order of the records" {
  teams = ["g", "f", "e", "d", "c", "b", "a"]
  machines = [machine("a", 0, 1, 1)]
  records = teams.map(team => record(team, 0, 1))
  policy = Policy { idle: :evenly }
  var books = charging.charge(checks.check(machines, records), policy)
  policy.prepare(edit books, proof_only(Cluster { machines, records, policy }))
  spread_all(
    edit books,
    policy,
    proof_only(Sharing { cluster: Cluster { machines, records, policy }, invoice: :absent, teams }),
  )
  expect books.accounts["a"].overhead.total_idle() > books.accounts["g"].overhead.total_idle()
}
