// Lays out a bill as text for people to read.
import printf
import unicode
import ./bill { Bill }
import ./lines { Line }
import ./meters { Fault, Flow }
import ./quantities { Rate, Volume }
import ./strength { Strength }
import ./tariff { Units }
import ./towers { Problem, TowerBalance, Warning }

pub fn render(itemized: Bill) -> Text {
  water = itemized.water_balance
  unit = itemized.units.name
  sections = [
    plain_lines([
      "{itemized.site}: water and sewer bill, {itemized.period.start} to {itemized.period.end}",
      "Tariff: {itemized.tariff}",
    ]),
    charge_table(itemized),
    meter_table("Supply meters ({unit})", water.supply),
    meter_table("Drain meters ({unit})", water.drains),
    tower_table("Towers ({unit})", water.towers),
    strength_table(itemized.strengths, itemized.units),
    plain_lines(notes(itemized).map(note => "Note: {note}.")),
  ]

  sections.filter(section => not section.is_empty()).join("\n")
}

fn charge_table(itemized: Bill) -> Text {
  var rows = itemized.lines.map(line => charge_row(line, itemized.units))
  rows.push(["Total", "", "", "", itemized.total.text().with_commas()])
  section(
    ["Charges", "Quantity", "", "Rate", "Amount"],
    [:left, :right, :left, :right, :right],
    rows,
  )
}

fn charge_row(line: Line, units: Units) -> List<Text> {
  label = "{line.kind.title}: {line.subject}"
  amount = line.amount.text().with_commas()
  if line.kind == :fixed { return [label, "", "", "", amount] }

  unit = if line.kind == :surcharge { units.mass_name } else { units.name }
  [label, line.quantity.text().with_commas(), unit, rate_text(line.rate), amount]
}

fn meter_table(title: Str, flows: [Flow]) -> Text {
  section(
    [title, "Metered", "Counted here", "Tower"],
    [:left, :right, :right],
    flows.map(meter_row),
  )
}

fn meter_row(flow: Flow) -> List<Text> {
  [
    "  ".repeat(flow.depth) + flow.meter,
    flow.metered.map(volume => volume.text().with_commas()) else "unread",
    flow.counted.text().with_commas(),
    flow.tower else "",
  ]
}

fn tower_table(title: Str, balances: [TowerBalance]) -> Text {
  section(
    [title, "Intake", "Drainage", "Credit", "Discharge", "Basis"],
    [:left, :right, :right, :right, :right],
    balances.map(tower_row),
  )
}

fn tower_row(tower: TowerBalance) -> List<Text> {
  var row: List<Text> = [tower.tower]
  for volume in [tower.intake, tower.drainage, tower.credit, tower.discharge] {
    row.push(volume.text().with_commas())
  }

  row.push(if tower.problems.is_empty() { "measured" } else { "fallback" })
  row
}

fn strength_table(strengths: [Strength], units: Units) -> Text {
  section(
    ["Strength (mg/L)", "Samples", "Mean", "Limit", "Excess ({units.mass_name})"],
    [:left, :right, :right, :right, :right],
    strengths.map(strength_row),
  )
}

fn strength_row(row: Strength) -> List<Text> {
  [
    "{row.tower}, {row.limit.substance}",
    "{row.samples_mg_per_l.size}",
    row.mean().map(mean => mean.text().without_trailing_zeros().with_commas()) else "-",
    row.limit.mg_per_l.text().without_trailing_zeros().with_commas(),
    row.excess_mass.text().with_commas(),
  ]
}

// Everything that someone should look into before the bill is paid.
fn notes(itemized: Bill) -> List<Text> {
  water = itemized.water_balance
  flows = water.supply + water.drains
  flows.flat_map(flow => adjustment_notes(flow, itemized))
    + fault_notes(flows)
    + fallback_notes(water.towers, itemized.units)
    + sample_notes(itemized)
    + warnings(itemized)
}

// How a meter's volume differs from that between two readings on the period's dates.
fn adjustment_notes(flow: Flow, itemized: Bill) -> List<Text> {
  var found = List<Text>()
  if flow.opening_stand_in is some(date) {
    found.push("meter {flow.meter} was read on {date} in place of {itemized.period.start}")
  }

  if flow.closing_stand_in is some(date) {
    found.push("meter {flow.meter} was read on {date} in place of {itemized.period.end}")
  }

  for date in flow.reset_dates { found.push("meter {flow.meter} was reset on {date}") }
  if flow.trimmed_to is some(volume) {
    found.push("meter {flow.meter} is trimmed to {volume_text(volume, itemized.units)}")
  }

  found
}

fn fault_notes(flows: [Flow]) -> List<Text> {
  flows.filter_map(flow => "meter {flow.meter} {describe_fault(try flow.fault)}")
}

fn fallback_notes(towers: [TowerBalance], units: Units) -> List<Text> {
  var found = List<Text>()
  for tower in towers {
    if tower.problems.is_empty() { continue }
    reasons = tower.problems.map(describe_problem).join(", and ")
    found.push("tower {tower.tower} gets the fallback credit, because {reasons}")
    if tower.credit_raised_from is some(before) {
      change = "from {before.text().with_commas()} to {volume_text(tower.credit, units)}"
      found.push("the tariff's minimum raises tower {tower.tower}'s credit {change}")
    }
  }

  if not found.is_empty() {
    found.push("a fallback tower's intake and drainage leave out what's unread or doesn't fit")
  }

  found
}

// The limits that have no sample, and the samples that have no limit.
fn sample_notes(itemized: Bill) -> List<Text> {
  var found = List<Text>()
  for row in itemized.strengths {
    if not row.samples_mg_per_l.is_empty() { continue }
    found.push("tower {row.tower} has no {row.limit.substance} sample, so that wasn't assessed")
  }

  found + itemized.unlimited_substances.map(name => "the tariff has no limit for {name}")
}

// The figures that follow the rules, but look wrong.
fn warnings(itemized: Bill) -> List<Text> {
  water = itemized.water_balance
  var found = List<Text>()
  for warning in Warning.all {
    for tower in water.towers {
      if tower.has_warning(warning) { found.push(describe_warning(warning, tower.tower)) }
    }
  }

  if water.unexplained_drainage > 0 {
    extra = volume_text(water.unexplained_drainage, itemized.units)
    found.push("the drains show {extra} more than the supply less the credits")
  }

  if itemized.samples_outside_period > 0 {
    found.push("samples dated outside the period, and not used: {itemized.samples_outside_period}")
  }

  found
}

fn describe_fault(fault: Fault) -> Text {
  match fault {
    :unread(defect) => defect.text()
    :below_submeters => "shows less than its submeters do"
    :above_parent => "and any beside it show more than can have passed their parent"
    :hidden_branch => "has an unread submeter, so its own share is unknown"
    :contradictory_submeter => "has a contradictory submeter, so its own share is in doubt"
  }
}

fn describe_problem(problem: Problem) -> Text {
  match problem {
    :no_intake_meter => "it has no intake meter"
    :no_drain_meter => "it has no drain meter"
    :drained_more_than_intake => "it drained more than it took in"
    :faulty_meter(faulty) => "meter {faulty.meter} is in doubt"
  }
}

fn describe_warning(warning: Warning, tower: Str) -> Text {
  match warning {
    :drained_nothing => "tower {tower} drained nothing, so check its drain meters"
    :metered_on_neither_side =>
      "tower {tower} is soundly metered on neither side, so its surcharges may be too low"
    :discharge_taken_as_zero =>
      "tower {tower}'s discharge is taken as 0, so its surcharges may be too low"
  }
}

fn volume_text(volume: Volume, units: Units) -> Text {
  "{volume.text().with_commas()} {units.name}"
}

// Shows at least two decimal places, and any others that aren't zero.
fn rate_text(rate: Rate) -> Text {
  digits = rate.text()
  shortest = digits.without_trailing_zeros().size
  digits.first_bytes(max(shortest, digits.size - 4)).with_commas()
}

// A table with no rows is left out.
fn section(take header: List<Text>, alignments: [unicode.Align], rows: [List<Text>]) -> Text {
  if rows.is_empty() { "" } else { unicode.format_table([header] + rows, alignments) }
}

// Names come from the input, so they mustn't be able to forge a line or control the terminal.
fn plain_lines(texts: [Text]) -> Text {
  texts.map(text => printf.replace_control_chars(text) + "\n").join("")
}
