// A saved bill that's been damaged is refused when it's read, before it can stop a program.
import json
import waterbill { Bill }
import ./outfall { bill_for }
import ./plant { plant_site }

fn saved_bill() -> Text { json.encode(bill_for(plant_site())) }

fn with_depth(meter: Str, before: Int, after: Int) -> Text {
  row = `{"meter":` + json.quote(meter) + `,"depth":`
  saved = saved_bill()
  expect saved.contains("{row}{before},")
  saved.replace("{row}{before},", "{row}{after},")
}

test "a saved bill reads back, and prints as it first did" {
  bill = json.decode_strict<Bill>(saved_bill())
  expect bill.water_balance.supply.map(row => row.depth) == [0, 1, 2, 2]
  expect waterbill.render(bill) == waterbill.render(bill_for(plant_site()))
}

test "a row can't be more than one deeper than the row before it" {
  damaged = with_depth("plant", 1, each(9_000_000_000_000_000, 2))
  expect json.decode<Bill>(damaged) fails json.Error { .. }
}

test "the first row can't be nested" {
  expect json.decode<Bill>(with_depth(each("main", "out-A"), 0, 1)) fails json.Error { .. }
}
