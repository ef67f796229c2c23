#!/bin/sh
# A mistake in the tables stops the server before it listens, and it says where the mistake is.
set -e
cp "$(dirname "$0")"/../tables/*.csv .
printf 'list,size\nsheet,16 gauge\n' > stock.csv
code=0
timeout 20 "$PROGRAM" --listen "127.0.0.1:$PORT" --tables . > output 2> errors || code=$?
test "$code" = 2
test ! -s output
grep -q "stock.csv: row 2: it isn't certain what gauge means" errors
