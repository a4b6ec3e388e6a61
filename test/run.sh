#!/bin/sh
# Tries the built program, $PROGRAM, as a coach would. It runs in an empty folder.
set -eu

expect_output() {
  expected=$1
  shift
  "$PROGRAM" "$@" > out
  printf '%s\n' "$expected" | diff - out
}

cat > week1.txt <<'END'
add seas
summary: Warming floods coastal cities
citation: Okafor, Coastal Review, 2024
> Sea level is rising faster than
> at any time on record.

add trade
summary: Tariffs raise prices
citation: Lindqvist, Trade Quarterly, 2023
> Tariffs on goods shipped by sea raise the level of prices.

publish
END

expect_output 'published generation 1: 2 cards' edit evidence week1.txt
expect_output 'generation 1: 2 cards, 37 words' status evidence
expect_output '1. seas (score 0.6856)
   Warming floods coastal cities
   Okafor, Coastal Review, 2024
1 of 1 match' search evidence "sea level"

# Output that's lost counts as a file that can't be written.
for command in 'search evidence sea' 'edit evidence' 'status evidence' 'check evidence' \
    'show evidence seas' 'export evidence' 'export evidence --rescue' --help; do
  code=0
  echo publish | "$PROGRAM" $command > /dev/full 2> errors || code=$?
  [ "$code" = 3 ] || { echo "$command exited with $code when its output was lost"; exit 1; }
done
