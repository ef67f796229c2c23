#!/bin/sh
# A mistake in the tables stops the server before it listens, and it says where the mistake is.
set -e

fresh_tables() {
  cp "$(dirname "$0")"/../tables/*.csv .
}

expect_mistake() {
  code=0
  timeout 20 "$PROGRAM" --listen "127.0.0.1:$PORT" --tables . > output 2> errors || code=$?
  test "$code" = 2
  test ! -s output
  grep -q "$1" errors
}

fresh_tables
printf 'list,size\nsheet,16 gauge\n' > stock.csv
expect_mistake "stock.csv: row 2: it isn't certain what gauge means"

fresh_tables
echo 'GAL,US gal,US,,' >> names.csv
expect_mistake "GAL is gal in capitals"

fresh_tables
printf 'list,size\nscrew,#10-3/4 in\n' > stock.csv
expect_mistake "stock.csv: row 2: .* gauge or drill number"
