import ./fixtures { city_tariff, day, july, meter, readings_of, tower_meter }
import ./quantities { TooLarge }
import ./site { Site }

fn flows_of(root: Meter, volumes: [(Str, Volume)]) -> List<Flow> {
  site = Site { name: "", period: july(), supply_meters: [root], readings: readings_of(volumes) }
  logbook = Logbook(site, city_tariff())
  trace([root], logbook, Trims(site, city_tariff(), logbook))
}

fn shares(root: Meter, volumes: [(Str, Volume)]) -> List<(Volume, Fault?)> {
  flows_of(root, volumes).map(flow => (flow.counted, flow.fault))
}

fn no_readings() -> Fault { :unread(Defect { kind: :missing, date: day(2) }) }

fn campus() -> Meter {
  meter("main", [meter("plant", [tower_meter("makeup", "A")]), meter("office")])
}

test "each meter counts the water that none of its submeters does" {
  flows = flows_of(campus(), [("main", 1000), ("plant", 700), ("makeup", 650), ("office", 100)])
  expect flows.map(flow => "{flow.depth} {flow.meter} {flow.counted}")
    == ["0 main 200.000", "1 plant 50.000", "2 makeup 650.000", "1 office 100.000"]
  expect flows.all(flow => flow.fault is none)
}

test "submeters may account for all of their parent's water, but no more" {
  root = meter("main", [meter("sub")])
  expect shares(root, [("main", 10), ("sub", 10)]) == [(0, none), (10, none)]
  expect shares(root, [("main", 10), ("sub", 10.001)])
    == [(0, :below_submeters), (10, :above_parent)]
}

test "each sibling gives up the whole overrun" {
  root = meter("main", [meter("a"), meter("b")])
  expect shares(root, [("main", 100), ("a", 80), ("b", 70)])
    == [(0, :below_submeters), (30, :above_parent), (20, :above_parent)]
}

test "an overrun casts doubt further down only where the water no longer fits" {
  expect shares(campus(), [("main", 600), ("plant", 700), ("makeup", 500), ("office", 100)])[2]
    == (500, none)
  expect shares(campus(), [("main", 600), ("plant", 700), ("makeup", 650), ("office", 100)])[2]
    == (500, :above_parent)
}

test "a submeter that shows less than its own puts its parent in doubt, and no meter further up" {
  root = meter("main", [meter("makeup", [meter("wash", [meter("hose")])])])
  expect shares(root, [("main", 1200), ("makeup", 1000), ("wash", 10), ("hose", 600)])
    == [(200, none), (400, :contradictory_submeter), (0, :below_submeters), (10, :above_parent)]
  expect shares(root, [("main", 1200), ("makeup", 1000), ("wash", 600), ("hose", 600)])
    == [(200, none), (400, none), (0, none), (600, none)]

  // Here the innermost meter contradicts two of those around it.
  expect shares(root, [("main", 1200), ("makeup", 500), ("wash", 10), ("hose", 600)]) == [
    (600, :contradictory_submeter),
    (0, :below_submeters),
    (0, :below_submeters),
    (10, :above_parent),
  ]
}

test "a meter has to fit beside the most that its siblings' readings imply" {
  expect shares(campus(), [("main", 1000), ("plant", 10), ("makeup", 600), ("office", 400)])[3]
    == (400, none)

  // It makes no difference whether the meter between them is wrong or unread.
  expect shares(campus(), [("main", 1000), ("plant", 10), ("makeup", 600), ("office", 900)])[3]
    == (400, :above_parent)
  expect shares(campus(), [("main", 1000), ("makeup", 600), ("office", 900)])[3]
    == (400, :above_parent)
}

test "meters below an unread one are checked against the meter above it" {
  expect shares(campus(), [("main", 1000), ("makeup", 650), ("office", 100)])
    == [(250, none), (0, no_readings()), (650, none), (100, none)]
  expect shares(campus(), [("main", 700), ("makeup", 650), ("office", 100)])[2]
    == (600, :above_parent)
}

test "an unread submeter hides its parent's share only if it serves another use" {
  hose = tower_meter("makeup", "A", [meter("hose")])
  expect shares(hose, [("makeup", 100)]) == [(0, :hidden_branch), (0, no_readings())]

  cell = tower_meter("makeup", "A", [tower_meter("cell", "A")])
  expect shares(cell, [("makeup", 100)]) == [(100, none), (0, no_readings())]

  deep = tower_meter("makeup", "A", [tower_meter("cell", "A", [meter("hose")])])
  expect shares(deep, [("makeup", 100)])[0] == (0, :hidden_branch)
}

test "submeters whose total doesn't fit are refused" {
  huge: Volume = 9_000_000_000_000_000
  expect flows_of(meter("main", [meter("a"), meter("b")]), [
    ("main", 1),
    ("a", huge),
    ("b", huge),
  ]) fails TooLarge {}
}
