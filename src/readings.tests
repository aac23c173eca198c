import ./fixtures { day, july, reading }

fn usage_of(log: [(Int, Volume)]) -> Usage {
  usage(log.map(((number, register)) => reading("m", number, register)), july())
}

fn unread(kind: DefectKind, number: Int) -> Usage { :unread(Defect { kind, date: day(number) }) }

test "the volume is the closing reading less the opening one, in any order" {
  expect usage_of([(2, 100), (30, 350.5)]) == :measured(250.5)
  expect usage_of([(30, 350.5), (15, 200), (2, 100)]) == :measured(250.5)
  expect usage_of([(2, 100), (30, 100)]) == :measured(0)
}

test "a repeated reading is harmless, and those outside the period are ignored" {
  expect usage_of([(2, 100), (2, 100), (30, 150)]) == :measured(50)
  expect usage_of([(1, 999), (2, 100), (30, 150), (31, 0)]) == :measured(50)
}

test "a nearby reading doesn't stand in for a missing one" {
  expect usage_of([]) == unread(:missing, 2)
  expect usage_of([(1, 90), (3, 110), (30, 150)]) == unread(:missing, 2)
  expect usage_of([(2, 100), (29, 140), (31, 160)]) == unread(:missing, 30)
}

test "readings that contradict each other give no volume" {
  expect usage_of([(2, 100), (30, 99.999)]) == unread(:backward, 30)
  expect usage_of([(2, 100), (10, 500), (20, 120), (30, 600)]) == unread(:backward, 20)
  expect usage_of([(2, 100), (30, 150), (30, 151)]) == unread(:conflicting, 30)
  expect usage_of([(2, 101), (2, 100), (30, 150)]) == unread(:conflicting, 2)
}

table Day | number: Int {
  early   | 1
  opening | 2
  middle  | 15
  closing | 30
  late    | 31
}

type Register = Int where 0 <= it <= 3

test "there's a volume just when both ends are read and no two readings disagree" (
  entries: List<(Day, Register)>,
) {
  log = entries.map(((date, register)) => (date.number, Volume(register)))
  inside = log.filter(entry => 2 <= entry.0 <= 30)
  is_complete = inside.any(entry => entry.0 == 2) and inside.any(entry => entry.0 == 30)
  is_consistent = inside.all(a => inside.all(b => a.0 > b.0 or a.1 <= b.1))
  expect (usage_of(log) is :measured(_)) == (is_complete and is_consistent)
}
