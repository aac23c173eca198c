// A fallback tower that took in water, and is surcharged on none, has a warning.
import json
import waterbill { Bill, Meter, Site, Volume, calculate }
import ./helpers/bills { warnings }
import ./helpers/sites { add_outfall, plant_site, plant_with_unread, read_as, show }
import ./helpers/tariffs { example_tariff, tariff_with_minimum }

fn taken_as_zero(tower: Str) -> Text {
  "tower {tower}'s discharge is taken as 0, so its surcharges may be too low."
}

fn small_unread_tower() -> Site {
  var site = plant_with_unread(["out-B"])
  show(edit site, "in-B", 300)
  site
}

fn unread_in_outfall(volume: Volume) -> Site {
  var site = plant_with_unread(["out-A", "out-B"])
  add_outfall(edit site, volume)
  site
}

test "a minimum that credits all of the intake brings the warning" {
  bill = calculate(small_unread_tower(), tariff_with_minimum(500))
  expect (bill.total, warnings(bill)) == (40_487.84, [taken_as_zero("B")])
  expect waterbill.render(bill).ends_with("Note: {taken_as_zero("B")}\n")
}

test "a share that leaves some discharge doesn't" {
  bill = calculate(small_unread_tower(), example_tariff())
  expect (bill.water_balance.towers[1].discharge, bill.total, warnings(bill))
    == (225, 42_254.22, [])
}

test "a tower that's unread on both sides has only its own warning" {
  var site = small_unread_tower()
  read_as(edit site, "in-B", [])
  bill = calculate(site, tariff_with_minimum(500))
  expect bill.total == 42_632.84
  expect warnings(bill)
    == ["tower B is soundly metered on neither side, so its surcharges may be too low."]
}

test "an outfall that's stuck at 0 brings the warning for each tower, in order" {
  bill = calculate(unread_in_outfall(0), example_tariff())
  expect bill.total == 50_792.50
  expect waterbill.render(bill)
    .ends_with("Note: {taken_as_zero("A")}\nNote: {taken_as_zero("B")}\n")
}

test "one that shows 0.001 doesn't" {
  bill = calculate(unread_in_outfall(0.001), example_tariff())
  expect (bill.total, warnings(bill)) == (50_792.50, [])
}

test "a measured tower that drained nothing has only its own warning" {
  var site = plant_site()
  show(edit site, "out-B", 0)
  bill = calculate(site, example_tariff())
  expect bill.water_balance.towers[1].problems == []
  expect warnings(bill) == ["tower B drained nothing, so check its drain meters."]
}

test "the warning follows that of a later tower on neither side, even one with some intake" {
  var site = unread_in_outfall(0)
  site.supply_meters[0].submeters.push(Meter { id: "spare", tower: "B" })
  bill = calculate(site, example_tariff())
  expect bill.water_balance.towers.map(tower => (tower.intake, tower.discharge))
    == [(3000, 0), (1800, 0)]
  expect warnings(bill) == [
    "tower B is soundly metered on neither side, so its surcharges may be too low.",
    taken_as_zero("A"),
  ]
}

test "a caller gets the warning without the text, and so does a reader of the JSON" {
  bill = calculate(small_unread_tower(), tariff_with_minimum(500))
  expect bill.water_balance.towers.map(tower => tower.discharge_taken_as_zero) == [false, true]

  printed = json.parse(json.encode(bill))
  towers = printed.at("water_balance").at("towers")
  for at in 0..2 {
    expect towers.item(at).at("discharge_taken_as_zero").bool() == (at == 1)
  }
}

test "a saved bill keeps the warning, and one that was saved without the field has none" {
  bill = calculate(unread_in_outfall(0), example_tariff())
  saved = json.encode(bill)
  expect waterbill.render(json.decode_strict<Bill>(saved)) == waterbill.render(bill)

  older = json.decode_strict<Bill>(saved.replace(`,"discharge_taken_as_zero":true`, ""))
  expect (older.total, warnings(older)) == (bill.total, [])
}
