#!/bin/sh
set -eu

# Bills 300,000 workloads on one machine with the built program. Each starts a tenth of a second
# after the last and runs for twelve hours, so visiting every workload in every interval would take
# far longer than the time limit.
cat > machines.csv <<END
machine,start,end,millicores,mib,hourly_price
node,2027-01-01T00:00:00Z,2027-01-02T00:00:00Z,64000,262144,1000.01
END

awk 'function stamp(tenths) {
  return sprintf("2027-01-01T%02d:%02d:%02d.%dZ", tenths / 36000, tenths / 600 % 60, tenths / 10 % 60, tenths % 10)
}
BEGIN {
  print "team,workload,machine,start,end,millicores_reserved,millicores_used,mib_reserved,mib_used"
  for (i = 0; i < 300000; i++)
    printf "team-%d,job-%d,node,%s,%s,%d,%d,%d,%d\n", i % 97, i, stamp(i), stamp(i + 432000), i % 5, i % 7, i % 11, i % 3
}' > records.csv

timeout 60 "$PROGRAM" machines.csv records.csv --json > bill.json

# The first total is the cluster's. Then come the 97 teams', the remainder's and last the pool's.
sums=$(grep -o '"total":[0-9.]*' bill.json | tr -dc '0-9\n' |
  awk 'NR == 1 { bill = $1 } NR > 2 { parts += last } { last = $1 } END { print NR - 2, bill, parts, last }')
[ "$sums" = "98 2400024 2400024 2400024" ] || { echo "wrong count, bill, sum of parts or pool: $sums"; exit 1; }
