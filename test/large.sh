#!/bin/sh
# Bills a site far larger than any real one: 2,000 towers, with daily readings and samples.
set -eu

awk 'BEGIN {
  towers = 2000
  printf "{\"name\":\"Large\",\"period\":{\"start\":\"2026-07-01\",\"end\":\"2026-07-31\"},\"towers\":["
  for (t = 0; t < towers; t++) printf "%s\"t%d\"", (t ? "," : ""), t
  printf "],\"supply_meters\":[{\"id\":\"main\",\"submeters\":["
  for (t = 0; t < towers; t++) printf "%s{\"id\":\"in%d\",\"tower\":\"t%d\"}", (t ? "," : ""), t, t
  printf "]}],\"drain_meters\":["
  for (t = 0; t < towers; t++) printf "%s{\"id\":\"out%d\",\"tower\":\"t%d\"}", (t ? "," : ""), t, t
  printf "],\"readings\":["
  reading = "{\"meter\":\"%s\",\"date\":\"2026-07-%02d\",\"register\":%d}\n"
  for (d = 1; d <= 31; d++) {
    printf "%s" reading, (d > 1 ? "," : ""), "main", d, d * 10 * towers
    for (t = 0; t < towers; t++) printf "," reading "," reading, "in" t, d, d * 10, "out" t, d, d * 2
  }
  printf "],\"samples\":["
  sample = "{\"tower\":\"t%d\",\"date\":\"2026-07-%02d\",\"substance\":\"TDS\",\"mg_per_l\":2500}\n"
  for (d = 1; d <= 30; d++) for (t = 0; t < towers; t++) printf "%s" sample, (d > 1 || t ? "," : ""), t, d
  print "]}"
}' > site.json

"$PROGRAM" "$(dirname "$0")/../examples/tariff.json" site.json > bill.txt

# Each tower takes in 300 kgal and drains 60, which holds 500.4 lb of excess TDS. So the total is
# 412.50 fixed + 2,638,900 water + 4,290,000 sewer - 3,432,000 credits + 120,100 surcharges.
grep -q '^Total  *3,617,412\.50$' bill.txt || { grep '^Total' bill.txt; exit 1; }
