#!/bin/sh
# Adds the library to a project of its own, as a user would, and calls it from there.
set -eu

library=$(cd "$(dirname "$0")/.." && pwd)
scratch=$(mktemp -d)
trap 'rm -rf "$scratch"' EXIT
cd "$scratch"

stet new caller tool empty
cd caller
stet add "$library" utility/waterbill
cp "$library/examples/site.json" "$library/examples/tariff.json" src/

cat > src/main.stet <<'STET'
import json
import utility/waterbill { Site, Tariff }

const site_json: Str = embed "site.json"
const tariff_json: Str = embed "tariff.json"

fn main() {
  metering = json.decode_strict<Site>(site_json)
  prices = json.decode_strict<Tariff>(tariff_json)
  Console.print(waterbill.render(waterbill.calculate(metering, prices)).trim_end())
}
STET

stet run src/main.stet > bill.txt
diff "$library/examples/bill.txt" bill.txt
