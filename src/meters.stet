// Traces water through a tree of meters, so that each drop is counted at just one of them: the
// innermost that it passes through.
part proofs/meters

import json { Json }
import time { Date }
import ./evidence { Evidence }
import ./logbook { Logbook }
import ./meter_rules { are_rows_of, places_within, trusted_part, Place }
import ./quantities { Volume, remainder, total_volume }
import ./reading_rules { follows_from }
import ./readings { Defect }
import ./registers { Usage }
import ./trims { Trims }

// All the water that passes through a submeter also passes through its parent.
pub data Meter {
  id: Text,
  // The tower whose water passes through this meter and through none of its submeters.
  tower: Text? = none,
  submeters: List<Meter> = [],
}

pub spec fn Meter.with_all_submeters(self) -> [Meter] {
  [self] + @submeters.flat_map(submeter => submeter.with_all_submeters())
}

// Lists these meters and all those inside them, with every parent before its submeters.
pub spec fn all_meters(outermost: [Meter]) -> [Meter] {
  outermost.flat_map(meter => meter.with_all_submeters())
}

// Why a meter's share of the water is in doubt.
pub type Fault =
  | unread(Defect)
  | below_submeters  // Its submeters show more than it does.
  | above_parent  // It and its siblings show more than could have come through their parent.
  | hidden_branch  // An unread submeter carries an unknown part of its water for another use.
  | contradictory_submeter  // Its share depends on a submeter that shows less than its own do.

pub Fault is Json { tag = :member("fault") }

// One meter's row in the water balance.
pub data Flow {
  meter: Text,
  depth: Size,  // This is 0 for the outermost meters.
  tower: Text?,
  // What its readings show, before any trim.
  metered: Volume?,
  // The water that passed through this meter and through none of its submeters. If there's a fault,
  // it's only as much as the meters around this one leave room for.
  counted: Volume,
  fault: Fault?,
  // The dates on which it was read in place of the period's first and last.
  opening_stand_in: Date? = none,
  closing_stand_in: Date? = none,
  // The date of each reset that's part of its volume, in order.
  reset_dates: List<Date> = [],
  // The volume that's used in place of `metered`, if a trim changed it.
  trimmed_to: Volume? = none,
}

pub fn Flow.serves(self, tower: Str) -> Bool { @tower is some(name) and name == tower }

// A meter with its volume after any trim. One that's unread is taken to pass just what its
// submeters do, so that they're still checked against the meters above it.
pub type Gauge {
  id: Text,
  pub readonly volume: Volume,
  usage: Usage,
  pub readonly tower: Text?,
  pub readonly submeters: List<Gauge>,
  pub readonly submetered: Volume,
  pub readonly meter: ProofOnly<Meter>,
  pub readonly evidence: ProofOnly<Evidence>,
}
  claim @submetered.units == implied_by(@submeters)

  // It holds just what the readings say about its meter.
  claim @id == @meter.id and @tower == @meter.tower
  claim are_gauges_of(@submeters, @meter.submeters, @evidence)
  claim @volume.units == meter_rules.shown(@meter, @evidence)
  claim @submetered.units == meter_rules.submetered(@meter, @evidence)
  claim (@usage is :measured(_)) == meter_rules.is_read(@meter, @evidence)
  claim follows_from(@usage, @evidence.about(@meter.id))

// If a meter shows less than its submeters, either could be right. So the meters around it have to
// leave room for the larger volume.
fn Gauge.implied(self) -> Volume { max(@volume, @submetered) }

// It's read, and doesn't show less than its submeters.
pub fn Gauge.is_reliable(self) -> Bool { @usage is :measured(_) and @volume >= @submetered }

// What's left of its volume when it and its siblings imply `overrun` more than reached them.
pub fn Gauge.trusted_part(self, overrun: Volume) -> Volume {
  min(@volume, remainder(@implied(), overrun))
}

// The part of `trusted` that's counted at this meter.
pub fn Gauge.share(self, trusted: Volume) -> Volume {
  if @has_hidden_branch() { 0 } else { remainder(trusted, @submetered) }
}

fn Gauge.has_hidden_branch(self) -> Bool {
  @submeters.any(submeter => submeter.may_divert_from(@tower))
}

pub fn gauge(meter: Meter, logbook: Logbook, trims: Trims) -> Gauge {
  proved require trims.evidence == logbook.evidence
  claim if succeeds {
    result.meter == meter and result.evidence == logbook.evidence
  }

  submeters = meter.submeters.map(submeter => gauge(submeter, logbook, trims))
  submetered = total_volume(submeters.map(submeter => submeter.implied()))

  prove submetered.units == meter_rules.submetered(meter, logbook.evidence)
  usage = logbook.usage_of(meter.id)
  volume = match usage {
    :measured(measurement) => trims.volume_of(meter.id) else measurement.volume
    :unread(_) => submetered
  }

  Gauge {
    id: meter.id,
    volume,
    usage,
    tower: meter.tower,
    submeters,
    submetered,
    meter: proof_only(meter),
    evidence: logbook.evidence,
  }
}

// Adds up the untrimmed volumes of these meters, looking through unread ones. The total is in
// thousandths of a unit, and needn't fit in a Volume.
pub fn total_read(siblings: [Meter], logbook: Logbook) -> i128 {
  claim if succeeds {
    result == siblings.sum(meter => meter_rules.outermost_read(meter, logbook.evidence))
  }

  var total: i128 = 0
  for meter in siblings {
    total += match logbook.usage_of(meter.id) {
      :measured(measurement) => measurement.volume.units
      :unread(_) => total_read(meter.submeters, logbook)
    }
  }

  total
}

// Returns a row for each meter, with every parent before its submeters.
pub fn trace(outermost: [Meter], logbook: Logbook, trims: Trims) -> List<Flow> {
  spec entered = outermost.sum(meter => meter_rules.shown(meter, logbook.evidence))

  proved require trims.evidence == logbook.evidence

  // Water is counted once: never more than the outermost meters show, whatever the readings are,
  // and exactly that much if none is in doubt.
  claim if succeeds { counted(result) <= entered }
  claim if succeeds and is_faultless(result) { counted(result) == entered }
  claim if succeeds {
    are_rows_of(result, meter_rules.places(outermost, logbook.evidence))
  }

  claim if succeeds { are_nested(result, 0) }

  gauges = outermost.map(meter => gauge(meter, logbook, trims))
  proof places_agree(gauges, outermost, logbook.evidence, 0, 0)
  trace_siblings(gauges, 0, 0)
}

pub spec fn counted(flows: [Flow]) -> Int { flows.sum(flow => flow.counted.units) }
spec fn total_shown(gauges: [Gauge]) -> Int { gauges.sum(each => each.volume.units) }
spec fn implied_by(gauges: [Gauge]) -> Int { gauges.sum(each => each.implied().units) }

pub spec fn is_faultless(flows: [Flow]) -> Bool {
  every flow in flows { flow.fault is none }
}

// The first row is at the `outermost` depth and none is further out. No row is more than one deeper
// than the row before it.
pub spec fn are_nested(flows: [Flow], outermost: Int) -> Bool {
  every at, flow in flows {
    outermost <= flow.depth <= if at == 0 { outermost } else { flows[at - 1].depth + 1 }
  }
}

// Together these meters imply `overrun` more than can have reached them. Any one of them could be
// the one that's wrong, so there's only room for what each implies less the whole overrun.
fn trace_siblings(siblings: [Gauge], overrun: Volume, depth: Size) -> List<Flow> {
  claim if succeeds { counted(result) <= total_shown(siblings) }
  claim if succeeds {
    counted(result) <= max(implied_by(siblings) - overrun.units, 0)
  }

  claim if succeeds and overrun == 0 and is_faultless(result) {
    counted(result) == total_shown(siblings)
  }

  claim if succeeds {
    are_rows_of(result, places_of(siblings, overrun.units, depth))
  }

  claim if succeeds { are_nested(result, depth) }

  var flows = List<Flow>()
  for at, each in siblings {
    invariant counted(flows) <= total_shown(siblings[..at])
    invariant counted(flows) <= max(implied_by(siblings[..at]) - overrun.units, 0)
    invariant if overrun == 0 and is_faultless(flows) {
      counted(flows) == total_shown(siblings[..at])
    }

    invariant are_rows_of(flows, places_of(siblings[..at], overrun.units, depth))
    invariant are_nested(flows, depth)

    flows.append(each.trace(each.trusted_part(overrun), depth))
  }

  flows
}

// `trusted` is the part of this meter's volume that the meters above it leave room for.
fn Gauge.trace(self, trusted: Volume, depth: Size) -> List<Flow> {
  claim if succeeds { counted(result) <= trusted.units }
  claim if succeeds and is_faultless(result) { counted(result) == trusted.units }
  claim if succeeds {
    are_rows_of(result, places_within(@meter, trusted.units, depth, @evidence))
  }

  claim if succeeds { are_nested(result, depth) }

  fault: Fault? = if @usage is :unread(defect) {
    :unread(defect)
  } else if @submetered > @volume {
    :below_submeters
  } else if trusted < @volume {
    :above_parent
  } else if @has_hidden_branch() {
    :hidden_branch
  } else if @submeters.any(submeter => submeter.submetered > submeter.volume) {
    :contradictory_submeter
  } else {
    none
  }

  var flow = Flow {
    meter: @id,
    depth,
    tower: @tower,
    metered: none,
    counted: @share(trusted),
    fault,
  }

  if @usage is :measured(measurement) {
    flow.metered = measurement.volume
    flow.opening_stand_in = measurement.opening_stand_in
    flow.closing_stand_in = measurement.closing_stand_in
    flow.reset_dates = measurement.reset_dates
    if @volume != measurement.volume { flow.trimmed_to = @volume }
  }

  prove meter_rules.is_row_of(flow, Place {
    meter: @meter,
    evidence: @evidence,
    trusted: trusted.units,
    depth,
  })

  proof places_agree(
    @submeters,
    @meter.submeters,
    @evidence,
    max(@submetered.units - trusted.units, 0),
    depth + 1,
  )
  [flow] + trace_siblings(@submeters, remainder(@submetered, trusted), depth + 1)
}

// Says whether water could pass through here unmeasured, for some use other than `tower`.
fn Gauge.may_divert_from(self, tower: Text?) -> Bool {
  claim result == meter_rules.may_divert(@meter, tower, @evidence)

  @usage is :unread(_)
    and (@tower != tower or @submeters.any(submeter => submeter.may_divert_from(tower)))
}
