// Two different readings on one date are reported as that, in whatever order they're listed.
import waterbill { Defect, Reset, SiteError, Volume, calculate }
import ./helpers/bills { notes }
import ./helpers/sites { date, plant_site, read_as, reset }
import ./helpers/tariffs { example_tariff }

// The meter opens at 1,000. Its bill is always that for a meter that's unread.
fn note_on_out_b(later: [(Str, Volume)], take resets: List<Reset> = []) -> Text {
  var site = plant_site()
  site.resets = resets
  read_as(edit site, "out-B", [("07-01", Volume(1000))] + later)
  bill = calculate(site, example_tariff())
  expect bill.total == 40_361.10
  notes(bill)[0]
}

test "a low reading doesn't hide a good one on the same date" {
  (first, second): (Volume, Volume) = each((5, 1400), (1400, 5))
  expect note_on_out_b([("08-01", first), ("08-01", second)])
    == "meter out-B has different readings on 2026-08-01."
}

test "nor does a low one that's repeated, a second low one or a low reset" {
  disputed = "meter out-B has different readings on 2026-08-01."
  expect note_on_out_b([("08-01", 5), ("08-01", 5), ("08-01", 1400)]) == disputed
  expect note_on_out_b([("08-01", 5), ("08-01", 6)]) == disputed
  expect note_on_out_b([("08-01", 5), ("08-01", 1400)], [reset("out-B", "08-01", 999, 0)])
    == disputed
}

test "a defect on an earlier date still comes first" {
  (first, second): (Volume, Volume) = each((5, 1400), (1400, 5))
  expect note_on_out_b([("08-01", first), ("08-01", second), ("07-15", 5)])
    == "meter out-B has run backward on 2026-07-15."
}

test "the utility's meter is refused for its different readings, in either order" {
  (first, second): (Volume, Volume) = each((5, 6200), (6200, 5))
  var site = plant_site()
  read_as(edit site, "main", [("07-01", 1000), ("08-01", first), ("08-01", second)])
  defect = Defect { kind: :conflicting, date: date("08-01") }
  expect calculate(site, example_tariff()) fails SiteError.utility_meter_unread("main", defect)
}
