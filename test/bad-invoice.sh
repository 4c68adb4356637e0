#!/bin/sh
set -eu

# A check that fails gives none, which mustn't reach the library as "no invoice". So this compiles
# callers against a copy of the library, and expects those that pass a none along to be refused.
src=$(dirname "$0")/../src
mkdir proofs
cp "$src"/*.stet .
cp "$src"/proofs/*.stet proofs

write_caller() {
  cat > caller.stet <<END
import ./chargeback

fn main() {
  amount: chargeback.Money = $1
  Console.print("{amount} is billed as {chargeback.bill([], [], invoice: $2).total}")
}
END
}

expect_refused() {
  write_caller "$1" "$2"
  if stet check caller.stet > errors 2>&1; then echo "invoice: $2 compiles for $1"; exit 1; fi
  grep -q "^caller.stet:5:.*type-mismatch" errors || { cat errors; exit 1; }
}

expect_refused -427.30 'chargeback.Invoice.of(amount)'
expect_refused 10_000_000_000_000.01 'chargeback.Invoice.of(amount)'

# Refusing only the results of Invoice.of wouldn't do: any optional can stand for a bad amount.
expect_refused 0 'chargeback.Money.read("427,30")'
expect_refused 0 'chargeback.Money.read("427,30").map(each => chargeback.Invoice(each))'
expect_refused 0 none
expect_refused -427.30 ':given(chargeback.Invoice.of(amount))'

# The safe way does compile.
write_caller 427.30 ':given(chargeback.Invoice.of(amount) else return)'
stet check caller.stet
