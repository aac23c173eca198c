// A saved bill reads back, even if it lacks the fields that were added since. One that's been
// damaged is refused when it's read, before it can stop a program.
import json
import tasks
import waterbill { Bill, calculate }
import ./helpers/bills { as_read_bill, credits, raises, warnings }
import ./helpers/sites {
  outfall_site, plant_site, plant_with_unread, read_as, reset, show, unread_in_outfall,
}
import ./helpers/tariffs { example_tariff, lenient_tariff, tariff_with_minimum }

fn saved_bill() -> Text { json.encode(calculate(plant_site(), example_tariff())) }

test "a saved bill reads back, and prints as it first did" {
  bill = json.decode_strict<Bill>(saved_bill())
  expect bill.water_balance.supply.map(row => row.depth) == [0, 1, 2, 2]
  expect waterbill.render(bill) == waterbill.render(calculate(plant_site(), example_tariff()))
}

fn expect_printed_as(saved: Str, bill: Bill) {
  expect waterbill.render(json.decode_strict<Bill>(saved)) == waterbill.render(bill)
}

test "a saved bill keeps its stand-ins, resets and trims" {
  bill = as_read_bill()
  expect_printed_as(json.encode(bill), bill)
}

test "a bill that was saved without the fields for those can still be read" {
  bill = calculate(plant_site(), lenient_tariff())
  saved = json.encode(bill).replace(`,"reset_dates":[]`, "")
  expect ["stand_in", "reset", "trimmed"].all(name => not saved.contains(name))
  expect_printed_as(saved, bill)
}

test "a saved bill keeps a raised credit, and one that was saved without the field has no raise" {
  bill = calculate(plant_with_unread(["out-B"]), tariff_with_minimum(500))
  saved = json.encode(bill)
  expect_printed_as(saved, bill)

  older = json.decode_strict<Bill>(saved.replace(`"credit_raised_from":450.000,`, ""))
  expect (credits(older), raises(older)) == ([2400, 500], [])
}

test "a saved bill keeps a warning, and one that was saved without its field has none" {
  bill = calculate(unread_in_outfall(0), example_tariff())
  saved = json.encode(bill)
  expect_printed_as(saved, bill)

  older = json.decode_strict<Bill>(saved.replace(`,"discharge_taken_as_zero":true`, ""))
  expect (older.total, warnings(older)) == (bill.total, [])
}

test "a bill that was saved without any of the warnings' fields can still be read" {
  bill = calculate(outfall_site(["A"], []), example_tariff())
  var saved = json.encode(bill)
  fields = [
    `,"drained_nothing":false`,
    `,"metered_on_neither_side":false`,
    `,"discharge_taken_as_zero":false`,
    `,"unexplained_drainage":0.000`,
    `,"samples_outside_period":0`,
  ]

  for field in fields {
    expect saved.contains(field)
    saved = saved.replace(field, "")
  }

  expect_printed_as(saved, bill)
}

fn with_depth(meter: Str, before: Int, after: Int) -> Text {
  row = `{"meter":` + json.quote(meter) + `,"depth":`
  saved = saved_bill()
  expect saved.contains("{row}{before},")
  saved.replace("{row}{before},", "{row}{after},")
}

test "a row can't be more than one deeper than the row before it" {
  damaged = with_depth("plant", 1, each(9_000_000_000_000_000, 2))
  expect json.decode<Bill>(damaged) fails json.Error { .. }
}

test "the first row can't be nested" {
  expect json.decode<Bill>(with_depth(each("main", "out-A"), 0, 1)) fails json.Error { .. }
}

// The depths of every way to nest this many meters. The first has some of the others inside it, and
// the rest come after it.
fn nestings(meters: Int, depth: Int) -> List<List<Int>> {
  if meters == 0 { return [[]] }

  var found = List<List<Int>>()
  for inside in 0..meters {
    for inner in nestings(inside, depth + 1) {
      for later in nestings(meters - 1 - inside, depth) { found.push([depth] + inner + later) }
    }
  }

  found
}

// Takes the supply's four depths, and then the drains' two.
fn with_depths(depths: [Int]) -> Text {
  saved = saved_bill()
  parts = saved.split_text(`"depth":`).list()
  var altered = Text(parts[0])
  for at, depth in depths { altered.add(`"depth":` + "{depth}{parts[at + 1][1..]}") }
  altered
}

test "a saved bill reads just if each of its lists has the depths of some nested meters" {
  supply: List<Int> = [each(0..2), each(0..3), each(0..4), each(0..5)]
  drains: List<Int> = [each(0..2), each(0..3)]
  expect (json.try_decode<Bill>(with_depths(supply + drains)) is not none)
    == (nestings(4, 0).has(supply) and nestings(2, 0).has(drains))
}

// It has a stand-in, a reset, a trim and a fallback, so that most fields are there.
fn eventful_bill() -> Text {
  var site = plant_site()
  read_as(edit site, "in-A", [("06-29", 98_500), ("08-01", 1500)])
  site.resets = [reset("in-A", "07-15", 100_000, 0)]
  show(edit site, "plant", 4790)
  read_as(edit site, "out-B", [])
  json.encode(calculate(site, lenient_tariff()))
}

test "whichever number is altered, a saved bill is refused or prints in little time and memory" {
  figure = each("0", "-1", "9000000000000000", "922337203685477.5807", "9223372036854775807")
  saved = eventful_bill()
  for start in 1..saved.size {
    if not (saved[start - 1] is ':' | '[' and saved[start] is '-' | '0'..='9') { continue }
    end = saved.skip(start, ascii_set("-.0123456789"))
    bill = json.try_decode<Bill>("{saved[..start]}{figure}{saved[end..]}") else continue
    limits = tasks.Limits { cpu: :total(1s), memory: 1 << 28 }
    expect tasks.isolated(limits: limits, () => waterbill.render(bill).size) < 2 * saved.size
  }
}
