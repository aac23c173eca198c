#!/bin/sh
# The time to bill has to grow in step with the input. Each case makes some of its lists 100,000
# long. That takes about a second, or a minute or more if one list is searched for each item of
# another.
set -eu

# Prints 100,000 copies of an item, each after a comma, with 1, 2, 3 and so on in place of each #.
many() {
  awk -v item="$1" 'BEGIN {
    parts = split(item, part, "#")
    for (n = 1; n <= 100000; n++) {
      printf ",%s", part[1]
      for (at = 2; at <= parts; at++) printf "%d%s", n, part[at]
    }
  }'
}

# Prints a meter's opening and closing readings.
read_as() {
  printf '{"meter":"%s","date":"2026-07-01","register":0},' "$1"
  printf '{"meter":"%s","date":"2026-08-01","register":%s}' "$1" "$2"
}

# Takes a case's name and its total, and adds the variables below to a bill of 2,000,000.00.
expect_total() {
  cat > tariff.json <<JSON
{"name": "T", "units": "m3", "sewer_rate": 1, "fallback_credit_percent": 0,
 "water_blocks": [{"above": 0, "rate": 1}]}
JSON
  cat > site.json <<JSON
{"name": "S", "period": {"start": "2026-07-01", "end": "2026-08-01"},
 "towers": ["t" ${towers-}],
 "supply_meters": [{"id": "main", "submeters": [{"id": "in", "tower": "t"} ${inlets-}]}],
 "drain_meters": [{"id": "out", "tower": "t"} ${outlets-}],
 "readings": [$(read_as main 1000000), $(read_as in 1000), $(read_as out 1000) ${readings-}]}
JSON
  timeout 20 "$PROGRAM" tariff.json site.json > bill.txt || { echo "$1: exit code $?"; exit 1; }
  grep -q "^Total  *$2\$" bill.txt || { echo "$1: $(grep '^Total' bill.txt)"; exit 1; }
}

(
  towers=$(many '"t#"')
  inlets=$(many '{"id":"in#","tower":"t#"}')
  outlets=$(many '{"id":"out#","tower":"t#"}')
  readings=$(many "$(read_as 'in#' 5),$(read_as 'out#' 2)")
  expect_total "towers with their own meters" 1,700,000.00
)
