// Nothing is prorated by the period's length.
import waterbill { Period, Site, calculate }
import ./helpers/bills { credits }
import ./helpers/sites { date, plant_site, plant_with_unread }
import ./helpers/tariffs { example_tariff, tariff_with_minimum }

fn stretched_to_october(take site: Site) -> Site {
  for edit reading in site.readings {
    if reading.date == site.period.end { reading.date = date("10-01") }
  }

  Site { ..site, period: Period { start: site.period.start, end: date("10-01") } }
}

test "three months have the same fixed charge and water blocks as one" {
  expect calculate(stretched_to_october(plant_site()), example_tariff()).total == 32_589.04
}

test "they have the same minimum too" {
  bill = calculate(stretched_to_october(plant_with_unread(["out-B"])), tariff_with_minimum(500))
  expect (credits(bill), bill.total) == ([2400, 500], 39_968.57)
}
