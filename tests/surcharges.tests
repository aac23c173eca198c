// A surcharge rests on a tower's samples, and one that's entered twice counts once.
import waterbill { Sample, Site, Tariff, calculate }
import ./helpers/sites { plant_site, tds_sample }
import ./helpers/tariffs { example_tariff }

// Tower A also has a sample of 1,200 on each of these days, and B has one twice before the period.
fn with_weak_samples(days: [Str]) -> Site {
  var site = plant_site()
  for day in days { site.samples.push(tds_sample("A", day, 1200)) }
  for _ in 0..2 { site.samples.push(tds_sample("B", "06-30", 9000)) }
  site
}

test "a repeated sample counts once, in the period or outside it" {
  bill = calculate(with_weak_samples(["07-22", "07-22", "07-22"]), example_tariff())
  expect bill.strengths[0].samples_mg_per_l == [2200, 1200]
  expect bill.strengths[0].mean() == 1700
  expect bill.lines.first_where(line => line.subject == "tower A, TDS")?.amount == 120.10
  expect bill.total == 32_288.80
  expect waterbill.render(bill)
    .ends_with("Note: samples dated outside the period, and not used: 1.\n")
}

test "equal results on different days all count" {
  bill = calculate(with_weak_samples(["07-22", "07-23", "07-24"]), example_tariff())
  expect (bill.strengths[0].samples_mg_per_l.size, bill.strengths[0].excess_mass) == (4, 0)
  expect bill.total == 32_168.70
}

test "so do samples on one day that differ only in their tower, substance or concentration" {
  var site = plant_site()
  usual = site.samples[0]
  site.samples.append([
    Sample { ..usual, substance: "chloride" },
    Sample { ..usual, mg_per_l: 2200.0001 },
  ])
  expect calculate(site, example_tariff()).strengths.map(row => row.samples_mg_per_l)
    == [[2200, 2200.0001], [2200], [2200], []]
}

test "in hundreds of cubic feet, the same figures hold less mass" {
  bill = calculate(plant_site(), Tariff { ..example_tariff(), units: :ccf })
  expect bill.lines.last_items(2).map(line => (line.quantity, line.amount))
    == [(2620.8, 314.50), (1572.48, 188.70)]
  expect waterbill.render(bill).contains("2,620.800  lb")
  expect bill.total == 32_419.70
}
