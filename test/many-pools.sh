#!/bin/sh
set -eu

# Bills 50,000 teams with the built program. Each has a pool of its own, and also runs all day on
# one machine that changes pool every ten seconds. Weighing every team in every pool, or cutting
# each record at every change, would take far longer than the time limit.
awk 'function stamp(seconds) {
  return sprintf("2027-01-%02dT%02d:%02d:%02dZ", 1 + seconds / 86400, seconds / 3600 % 24, seconds / 60 % 60, seconds % 60)
}
BEGIN {
  machines = "machines.csv"; records = "records.csv"; day = stamp(0) "," stamp(86400)
  print "machine,pool,start,end,millicores,mib,hourly_price" > machines
  print "team,workload,machine,start,end,millicores_reserved,millicores_used,mib_reserved,mib_used" > records
  for (i = 0; i < 8640; i++)
    printf "mover,%s,%s,%s,100000,100000,1000\n", i % 2 ? "odd" : "even", stamp(i * 10), stamp(i * 10 + 10) > machines
  for (i = 0; i < 50000; i++) {
    printf "node-%d,pool-%d,%s,4000,4000,1\n", i, i, day > machines
    printf "team-%d,job,node-%d,%s,1000,1000,1000,1000\n", i, i, day > records
    printf "team-%d,job,mover,%s,1,1,1,1\n", i, day > records
  }
}'

timeout 60 "$PROGRAM" machines.csv records.csv > bill.txt

# A team pays all that's idle in its own pool, an equal part of the other two, and no other.
counts=$(awk '/^Statement for/ { own = $3; sub("team", "pool", own) }
  /of which/ { if ($3 == own ? $4 == "18.00" : $3 ~ /^(odd|even)$/ && $4 == "0.12") right++; else wrong++ }
  END { print right + 0, wrong + 0 }' bill.txt)
[ "$counts" = "150000 0" ] || { echo "right and wrong idle shares: $counts"; exit 1; }

# The largest invoice is spread over all of those teams, and lists default for its difference alone.
timeout 60 "$PROGRAM" machines.csv records.csv --invoice 10000000000000 > invoiced.txt
amounts=$(tr -d , < invoiced.txt | awk '/^Cluster bill|of which machines|^default / { printf "%s ", $NF }
  /Share of shared services/ && $NF == "199999975.52" { right++ }
  END { print right + 0 }')
[ "$amounts" = "10000000000000.00 1224000.00 9999998776000.00 50000" ] ||
  { echo "wrong bill, machines' cost, default or count of right shares: $amounts"; exit 1; }
