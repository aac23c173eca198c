// A bill's rows say how each meter was read and trimmed, so nobody has to parse its notes.
import json
import ./helpers/bills { as_read_bill }
import ./helpers/sites { date }

test "a caller gets each stand-in, reset and trim without the text" {
  row = as_read_bill().water_balance.supply[2]
  expect (row.meter, row.metered, row.trimmed_to) == ("in-A", 3000, 2993.75)
  expect (row.opening_stand_in, row.closing_stand_in) == (date("06-29"), date("08-03"))
  expect row.reset_dates == [date("08-02")]
}

test "so does a reader of the JSON" {
  printed = json.parse(json.encode(as_read_bill()))
  rows = printed.at("water_balance").at("supply")
  expect rows.item(1).json()
    == `{"meter":"plant","depth":1,"metered":4790.000,"counted":0.000,"reset_dates":[]}`
  expect rows.item(2).json()
    == `{"meter":"in-A","depth":2,"tower":"A","metered":3000.000,"counted":2993.750,`
      + `"opening_stand_in":"2026-06-29","closing_stand_in":"2026-08-03",`
      + `"reset_dates":["2026-08-02"],"trimmed_to":2993.750}`
}
