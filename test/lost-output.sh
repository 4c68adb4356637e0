#!/bin/sh
set -eu

# A bill that couldn't be written mustn't look as if it was.
[ -w /dev/full ] || { echo "there's no full device to write to" > "$SKIP_FILE"; exit 0; }

echo "machine,start,end,millicores,mib,hourly_price" > machines.csv
echo "team,workload,machine,start,end,millicores_reserved,millicores_used,mib_reserved,mib_used" > records.csv

code=0
"$PROGRAM" machines.csv records.csv > /dev/full 2> errors || code=$?
[ "$code" = 3 ] || { echo "it exited with $code, and not 3"; exit 1; }
grep -q "^chargeback: the output is incomplete" errors
