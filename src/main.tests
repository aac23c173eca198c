// These tests run the real main on a simulated machine.
import tasks
import server/scenarios { CommandResult, run_command, write_file }
import /tests/helpers/sites { plant_site, read_as, tds_sample }

const example_tariff: Str = embed "../examples/tariff.json"
const example_bill: Str = embed "../examples/bill.txt"
const example_site: Str = embed "../examples/site.json"

fn with_examples(scene: fn()) {
  scenarios.run(
    main,
    autostart: false,
    files: [("tariff", example_tariff), ("site", example_site)],
    scene,
  )
}

fn refused(message: Str) -> CommandResult {
  CommandResult { exit_code: 1, stderr: "waterbill: {message}\n" }
}

fn run_with_tariff(original: Str, replacement: Str) -> CommandResult {
  write_file("changed", example_tariff.replace(original, replacement))
  run_command("changed site")
}

fn run_with_site(original: Str, replacement: Str) -> CommandResult {
  write_file("changed", example_site.replace(original, replacement))
  run_command("tariff changed")
}

test "the example's bill as text" with scenarios {
  with_examples(() => {
    expect run_command("tariff site") == CommandResult { stdout: example_bill }
  })
}

test "the example's bill as JSON" with scenarios {
  with_examples(() => {
    printed = json.parse(run_command("--json tariff site").stdout)
    expect printed.at("total").json() == "39618.00"

    fallback = printed.at("water_balance").at("towers").item(1)
    expect fallback.at("credit").json() == "450.000"
    expect fallback.at("problems").json()
      == `[{"problem":"faulty_meter","meter":"blowdown-2","fault":{"fault":"unread","kind":"missing","date":"2026-08-01"}}]`
  })
}

test "a tariff that makes no sense is refused" with scenarios {
  with_examples(() => {
    expect run_with_tariff("25", "100.01")
      == refused(`in the tariff: "fallback_credit_percent": must be 0 to 100`)
    expect run_with_tariff("7.15", "-7.15")
      == refused(`in the tariff: "sewer_rate": must be at least 0`)
    expect run_with_tariff("412.50", "-1")
      == refused(`in the tariff: "fixed_charges[0]": amount can't be negative`)
    (original, replacement) = each(("2000", "0"), (`"above": 0`, `"above": 1`))
    expect run_with_tariff(original, replacement)
      == refused(`in the tariff: "water_blocks": must start above 0 and go up`)
    expect run_with_tariff("chloride", "TDS")
      == refused(`in the tariff: "strength_limits": can't list a substance twice`)
    for days in ["-1", "11"] {
      expect run_with_tariff(`"units"`, `"reading_grace_days": ` + days + `, "units"`)
        == refused(`in the tariff: "reading_grace_days": must be 0 to 10`)
    }

    expect run_with_tariff(`"units"`, `"meter_tolerance_percent": 100.01, "units"`)
      == refused(`in the tariff: "meter_tolerance_percent": must be 0 to 100`)
    expect run_with_tariff(`"units"`, `"fallback_credit_minimum": -1, "units"`)
      == refused(`in the tariff: "fallback_credit_minimum": must be at least 0`)
    expect run_with_tariff(`"units"`, `"fallback_credit_minimum": 0.0001, "units"`) == refused(
      `in the tariff: "fallback_credit_minimum": must have at most 3 digits after the point`
    )
    expect run_with_tariff("strength_limits", "limits") == refused(
      "in the tariff: line 11: the name at column 3 isn't allowed here. Did you mean strength_limits?"
    )
  })
}

test "a site that can't be billed is refused" with scenarios {
  with_examples(() => {
    expect run_with_site(`"end": "2026-08-01"`, `"end": "2026-07-01"`)
      == refused(`in the site: "period": must end after it starts`)
    expect run_with_site("81200", "-1")
      == refused(`in the site: "readings[0].register": must be at least 0`)
    expect run_with_site("81200", "81200.0001")
      == refused(`in the site: "readings[0].register": must have at most 3 digits after the point`)
    expect run_with_site("81200", "91200")
      == refused("the utility's meter main has run backward on 2026-08-01")
    reset = `{"meter": "mian", "date": "2020-01-01", "from": 100000, "to": 0}`
    expect run_with_site(`"samples"`, `"resets": [` + reset + `], "samples"`)
      == refused("there's a reset for meter mian, which isn't among the site's meters")
    expect run_with_site("86400", "9000000000000000")
      == refused("a volume or a charge is too large to calculate")
  })
}

fn run_on(metering: Site) -> CommandResult {
  write_file("changed", json.encode_deep(metering))
  run_command("tariff changed")
}

test "an entry that's ignored for its date still needs a known id" with scenarios {
  with_examples(() => {
    var sampled = plant_site()
    sampled.samples.push(tds_sample("C", "06-30", 2200))
    expect run_on(sampled) == refused("tower C isn't among the site's towers")

    var metered = plant_site()
    read_as(edit metered, "in-C", [("06-01", 0)])
    expect run_on(metered)
      == refused("there's a reading for meter in-C, which isn't among the site's meters")
  })
}

test "a missing file or operand exits with 2" with scenarios {
  with_examples(() => {
    expect run_command("tariff x")
      == CommandResult { exit_code: 2, stderr: "waterbill: \"x\": no such file or folder\n" }
    expect run_command("tariff").exit_code == 2
  })
}

// Changes one byte of the example site, or cuts it off there.
test "a damaged site is billed or refused, with no panic or hang" (position: u16, new_byte: u8?) {
  var input = copy example_site.bytes
  index = Int(position) % input.size
  if new_byte is some(byte) { input[index] = byte } else { input.truncate(index) }
  _ = tasks.isolated(limits: tasks.Limits { cpu: :total(1s), memory: 1 << 28 }, () => {
    metering = json.decode_strict<Site>(input) catch _ { return 0 }
    itemized = bill.calculate(metering, json.decode<Tariff>(example_tariff)) catch _ { return 0 }
    json.encode(itemized).size + report.render(itemized).size
  })
}
