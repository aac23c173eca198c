#!/bin/sh
# The time to bill has to grow in step with the input. Each case makes some of its lists 100,000
# long. That takes about a second, or a minute or more if one list is searched for each item of
# another.
set -eu

# Prints 100,000 copies of an item, each after a comma, with 1, 2, 3 and so on in place of each #.
many() {
  awk -v item="$1" 'BEGIN {
    parts = split(item, part, "#")
    for (n = 1; n <= 100000; n++) {
      printf ",%s", part[1]
      for (at = 2; at <= parts; at++) printf "%d%s", n, part[at]
    }
  }'
}

# Prints a meter's opening and closing readings.
read_as() {
  printf '{"meter":"%s","date":"2026-07-01","register":0},' "$1"
  printf '{"meter":"%s","date":"2026-08-01","register":%s}' "$1" "$2"
}

sample() {
  printf '{"tower":"%s","date":"2026-07-09","substance":"%s","mg_per_l":%s}' "$1" "$2" "$3"
}

# Takes a case's name and its total. The case's variables add to these files, which by themselves
# come to 2,000,000.00.
expect_total() {
  cat > tariff.json <<JSON
{"name": "T", "units": "m3", "sewer_rate": 1, "fallback_credit_percent": 0 ${leniency-} ${minimum-},
 "fixed_charges": [{"name": "f", "amount": 0} ${charges-}],
 "water_blocks": [{"above": 0, "rate": 1} ${blocks-}],
 "strength_limits": [{"substance": "s", "mg_per_l": 0, "rate": 1} ${limits-}]}
JSON
  cat > site.json <<JSON
{"name": "S", "period": {"start": "2026-07-01", "end": "2026-08-01"},
 "towers": ["t" ${towers-}],
 "supply_meters": [{"id": "main", "submeters": [{"id": "in", "tower": "t"} ${inlets-}]}],
 "drain_meters": [{"id": "out", "tower": "t"} ${outlets-}],
 "readings": [$(read_as main 1000000), $(read_as in 1000), $(read_as out 1000) ${readings-}],
 "samples": [$(sample t s 0) ${samples-}],
 "resets": [{"meter": "in", "date": "2020-01-01", "from": 1, "to": 0} ${resets-}]}
JSON
  timeout 20 "$PROGRAM" tariff.json site.json > bill.txt || { echo "$1: exit code $?"; exit 1; }
  grep -q "^Total  *$2\$" bill.txt || { echo "$1: $(grep '^Total' bill.txt)"; exit 1; }
}

(
  towers=$(many '"t#"')
  inlets=$(many '{"id":"in#","tower":"t#"}')
  outlets=$(many '{"id":"out#","tower":"t#"}')
  readings=$(many "$(read_as 'in#' 5),$(read_as 'out#' 2)")
  samples=$(many "$(sample 't#' s 500)")
  expect_total "towers with their own meters and samples" 1,800,000.00
)

# Each tower's ceiling is the whole outfall, 2 of the 5 that it took in.
(
  towers=$(many '"t#"')
  inlets=$(many '{"id":"in#","tower":"t#"}')
  outlets=',{"id":"outfall","submeters":[{"id":"rain"}'$(many '{"id":"out#","tower":"t#"}')']}'
  readings=,$(read_as outfall 2)$(many "$(read_as 'in#' 5)")
  samples=$(many "$(sample 't#' s 500)")
  expect_total "unread towers that share an outfall" 2,100,000.00
)

# No tower has a drain meter, so each is raised from nothing to 3 of the 5 that it took in.
(
  minimum=',"fallback_credit_minimum":3'
  towers=$(many '"t#"')
  inlets=$(many '{"id":"in#","tower":"t#"}')
  readings=$(many "$(read_as 'in#' 5)")
  expect_total "towers that get the minimum" 1,700,000.00
)

(
  limits=$(many '{"substance":"s#","mg_per_l":1,"rate":1}')
  samples=$(many "$(sample t 's#' 3),$(sample t 'unlimited#' 3)")
  expect_total "substances" 2,200,000.00
)

(
  inlets=$(many '{"id":"in#","tower":"t"}')
  outlets=$(many '{"id":"out#","tower":"t"}')
  expect_total "one tower's unread meters" 2,000,000.00
)

(
  readings=$(many "$(read_as in 1000)")
  samples=$(many "$(sample t s 100.001)")
  expect_total "one tower's readings and samples" 2,000,050.00
)

# With the sample of 0, their mean is 50,000.
(
  samples=$(many "$(sample t s '#')")
  expect_total "one tower's different samples" 2,050,000.00
)

(
  charges=$(many '{"name":"f#","amount":1}')
  blocks=$(many '{"above":#,"rate":2}')
  expect_total "fixed charges and blocks" 3,099,999.00
)

# Each meter is read a day early and a day late, rolls over, and is trimmed from 10 to 9.99.
(
  leniency=',"reading_grace_days":1,"meter_tolerance_percent":2'
  inlets=$(many '{"id":"in#","tower":"t"}')
  opening='{"meter":"in#","date":"2026-06-30","register":95}'
  readings=$(many "$opening"',{"meter":"in#","date":"2026-08-02","register":5}')
  resets=$(many '{"meter":"in#","date":"2026-07-15","from":100,"to":0}')
  expect_total "meters with stand-ins, resets and trims" 1,001,001.00
)

# The resets all differ, so the intake is unread.
(
  resets=$(many '{"meter":"in","date":"2026-07-15","from":#,"to":0}')
  expect_total "one meter's resets" 2,000,000.00
)

# Every one of these readings shows the `from` of every reset, so the intake is unread.
(
  readings=$(many '{"meter":"in","date":"2026-07-01","register":0}')
  resets=$(many '{"meter":"in","date":"2026-07-01","from":0,"to":#}')
  expect_total "one meter's readings on the day of its resets" 2,000,000.00
)
