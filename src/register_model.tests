// Draws one meter that's read on any day and reset, and checks its row against a slow model that
// follows its register day by day. Volumes are in liters, and are small so that they often tie.
import ./bill
import ./fixtures { city_tariff, day, meter, reading }
import ./meters { Flow }
import ./period { Period }
import ./quantities { Quantity }
import ./readings { Reading, Reset }
import ./site { Site }
import ./tariff { Tariff }

type Liters = Int where 0 <= it <= 12
type Day = Int where 1 <= it <= 12
type Grace = Int where 0 <= it <= 3

// What happens at a meter on one day. The water passes first, and it may be read before any new
// register is fitted or after. A slip is added to the register's real figure.
data Visit { liters: Liters, new_register: Liters?, is_read: Bool, is_read_first: Bool, slip: Slip }
type Slip = nothing | nothing_again | listed_twice | low_reading | low_from | low_as_well

// One drain meter's readings and resets, with the water that has really passed it by each day.
data Diary { readings: List<Reading>, resets: List<Reset>, passed: List<Int> }

// The first visit is on July 1.
fn diary_of(visits: [Visit; 12], has_slips: Bool) -> Diary {
  var diary = Diary { readings: [], resets: [], passed: [0] }, register = 0
  for at, visit in visits {
    slip = if has_slips { visit.slip } else { :nothing }
    copies = if slip == :listed_twice { 2 } else { 1 }
    register += visit.liters
    diary.passed.push(diary.passed[at] + visit.liters)
    old_figure = register
    if visit.new_register is some(first) {
      last = if slip == :low_from { register / 2 } else { register }
      reset = Reset {
        meter: "m",
        date: day(at + 1),
        from: Quantity.units(last),
        to: Quantity.units(first),
      }

      for _ in 0..copies { diary.resets.insert(0, reset) }
      register = first
    }

    if not visit.is_read { continue }
    real = if visit.is_read_first { old_figure } else { register }
    shown = if slip == :low_reading { real / 2 } else { real }
    for _ in 0..copies {
      diary.readings.insert(0, reading("m", at + 1, Quantity.units(shown)))
    }

    if slip == :low_as_well {
      diary.readings.insert(0, reading("m", at + 1, Quantity.units(real / 2)))
    }
  }

  diary
}

fn Diary.row(self, start: Int, end: Int, grace: Grace) -> Flow {
  site = Site {
    name: "Model",
    period: Period { start: day(start), end: day(end) },
    supply_meters: [meter("main")],
    drain_meters: [meter("m")],
    readings: @readings + [reading("main", start, 0), reading("main", end, 0)],
    resets: @resets,
  }

  bill.calculate(site, Tariff {
    ..city_tariff(),
    reading_grace_days: grace,
  }).water_balance.drains[0]
}

fn Diary.figures_on(self, number: Int) -> List<Int> {
  @readings.filter(each => each.date.day == number).map(shown => {
    reset = @resets.first_where(each => each.date.day == number and each.from == shown.register)
    (reset?.to else shown.register).units
  })
}

fn Diary.register_on(self, number: Int) -> Int? { @figures_on(number).first() }

fn Diary.dispute_on(self, number: Int) -> Text? {
  figures = @figures_on(number)
  if figures.min() == figures.max() { none } else { "has different readings on {day(number)}" }
}

fn Diary.day_used(self, due: Int, grace: Grace) -> Int? {
  for away in 0..=grace {
    for number in [due - away, due + away] {
      if @register_on(number) is not none { return number }
    }
  }

  none
}

// Follows the register day by day. Returns the volume, or else the first thing that's wrong.
fn Diary.follow(self, opened: Int, closed: Int) -> (Int?, Text?) {
  if @dispute_on(opened) is some(dispute) { return (none, dispute) }

  var last = @register_on(opened) else panic("it was read then")
  var liters = 0
  for number in opened + 1..=closed {
    if @dispute_on(number) is some(dispute) { return (none, dispute) }

    backward = "has run backward on {day(number)}"
    if @resets.first_where(each => each.date.day == number) is some(reset) {
      if reset.from.units < last { return (none, backward) }
      liters += reset.from.units - last
      last = reset.to.units
    }

    register = @register_on(number) else continue
    if register < last { return (none, backward) }
    liters += register - last
    last = register
  }

  (liters, none)
}

test "a meter shows what following its register day by day gives" (
  visits: [Visit; 12],
  first: Day,
  second: Day,
  grace: Grace,
  has_slips: Bool,
) {
  (start, end) = (min(first, second), max(first, second) + 1)
  diary = diary_of(visits, has_slips)
  row = diary.row(start, end, grace)
  if diary.day_used(start, grace) is some(opened)
      and diary.day_used(end, grace) is some(closed)
      and opened != closed {
    (liters, wrong) = diary.follow(opened, closed)
    expect row.metered?.units == liters
    if not has_slips { expect liters == diary.passed[closed] - diary.passed[opened] }
    if wrong is some(why) {
      expect row.fault is some(:unread(defect)) and defect.text() == why
    } else {
      expect (row.opening_stand_in else day(start), row.closing_stand_in else day(end))
        == (day(opened), day(closed))
      expect row.reset_dates == day(opened + 1)
        .through(day(closed))
        .filter(date => diary.resets.any(each => each.date == date))
    }
  } else {
    expect row.fault is some(:unread(defect)) and defect.kind == :missing
  }
}

test "a meter is billed for the water that really passed, whenever it's read or replaced" (
  drawn: [Visit; 12],
  first: Day,
  second: Day,
) {
  (start, end) = (min(first, second), max(first, second) + 1)
  if end > drawn.size { return }

  var visits = drawn
  for number in [start, end] { visits[number - 1].is_read = true }
  diary = diary_of(visits, false)
  expect diary.row(start, end, 0).metered?.units == diary.passed[end] - diary.passed[start]
}

test "two adjoining periods add up to the one that covers both" (
  visits: [Visit; 12],
  days: [Day; 3],
  grace: Grace,
  has_slips: Bool,
) {
  sorted = days.sorted()
  (start, middle, end) = (sorted[0], sorted[1] + 1, sorted[2] + 2)
  diary = diary_of(visits, has_slips)
  earlier = diary.row(start, middle, grace).metered else return
  later = diary.row(middle, end, grace).metered else return
  expect diary.row(start, end, grace).metered == earlier + later
}
