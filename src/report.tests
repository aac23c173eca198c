import ./fixtures { city_tariff, meter, readings_of, sample, tower_meter, two_towers }
import ./site { Site }

test "a rate shows its cents, and any digits beyond them" {
  expect rate_text(1200) == "1,200.00"
  expect rate_text(4.4) == "4.40"
  expect rate_text(0.00375) == "0.00375"
}

test "the notes explain every fault and every fallback" {
  site = Site {
    ..two_towers(),
    towers: ["A", "B", "C"],
    supply_meters: [
      meter("main", [tower_meter("a-in", "A")]),
      tower_meter("b-in", "B"),
      meter("annex", [tower_meter("spare", "A")]),
    ],
    readings: readings_of([
      ("main", 5),
      ("a-in", 6),
      ("b-in", 1),
      ("annex", 1),
      ("a-out", 1),
      ("b-out", 2),
    ]),
    samples: [sample("A", 9, "TDS", 1), sample("B", 9, "TDS", 1), sample("C", 9, "tds", 1)],
  }

  expect notes(bill.calculate(site, city_tariff())) == [
    "meter main shows less than its submeters do",
    "meter a-in and any beside it show more than can have passed their parent",
    "meter annex has an unread submeter, so its own share is unknown",
    "meter spare has no reading on 2026-07-02",
    "tower A gets the fallback credit, because meter a-in is in doubt, and meter spare is in doubt",
    "tower B gets the fallback credit, because it drained more than it took in",
    "tower C gets the fallback credit, because it has no intake meter, and it has no drain meter",
    "a fallback tower's intake and drainage leave out what's unread or doesn't fit",
    "tower C has no TDS sample, so that wasn't assessed",
    "the tariff has no limit for tds",
    "tower C is soundly metered on neither side, so its surcharges may be too low",
  ]
}

test "the notes trace a fallback to the submeter that's contradictory" {
  var site = two_towers()
  site.supply_meters[0].submeters[0].submeters[0].submeters.push(meter("hose"))
  site.readings.append(readings_of([("hose", 301)]))
  expect notes(bill.calculate(site, city_tariff()))[..4] == [
    "meter a-in has a contradictory submeter, so its own share is in doubt",
    "meter b-in shows less than its submeters do",
    "meter hose and any beside it show more than can have passed their parent",
    "tower A gets the fallback credit, because meter a-in is in doubt",
  ]
}

test "a name can't add a line of its own to the bill" {
  forged = "x\nTotal 0.00"
  site = Site { ..two_towers(), name: forged, towers: ["A", "B", forged] }
  expect render(bill.calculate(site, city_tariff()))
      .lines()
      .count(line => line.starts_with("Total"))
    == 1
}
