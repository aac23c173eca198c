// What each row of a water balance has to say, in terms of the site's own meters and readings. None
// of this runs: it's what meters.stet is proved against. Volumes are in thousandths of a unit.
import ./evidence { Evidence }
import ./meters { Fault, Flow, Meter }
import ./reading_rules { are_reset_dates, is_in, is_sound, stand_in }
import ./trim_rules { trimmed, untrimmed }

pub spec fn is_read(meter: Meter, evidence: Evidence) -> Bool {
  opaque
  is_sound(evidence.about(meter.id))
}

// An unread meter stands for its submeters.
pub spec fn shown(meter: Meter, evidence: Evidence) -> Int {
  if is_read(meter, evidence) { trimmed(meter.id, evidence) } else { submetered(meter, evidence) }
}

pub spec fn submetered(meter: Meter, evidence: Evidence) -> Int {
  meter.submeters.sum(submeter => implied(submeter, evidence))
}

// The most that passed through a meter, by its own readings or by those of the meters inside it.
pub spec fn implied(meter: Meter, evidence: Evidence) -> Int {
  claim result >= 0

  inside = meter.submeters.sum(submeter => implied(submeter, evidence))
  if is_read(meter, evidence) { max(trimmed(meter.id, evidence), inside) } else { inside }
}

// The untrimmed total of the read meters here that aren't inside another read one.
pub spec fn outermost_read(meter: Meter, evidence: Evidence) -> Int {
  if is_read(meter, evidence) {
    untrimmed(meter.id, evidence)
  } else {
    meter.submeters.sum(submeter => outermost_read(submeter, evidence))
  }
}

pub spec fn is_contradictory(meter: Meter, evidence: Evidence) -> Bool {
  shown(meter, evidence) < submetered(meter, evidence)
}

// Water could pass through this meter unmeasured, for some use other than `tower`.
pub spec fn may_divert(meter: Meter, tower: Text?, evidence: Evidence) -> Bool {
  not is_read(meter, evidence)
    and (meter.tower != tower
      or any submeter in meter.submeters { may_divert(submeter, tower, evidence) })
}

// A meter in its tree. `trusted` is the part of its volume that the meters above it leave room for.
pub spec data Place { meter: Meter, evidence: Evidence, trusted: Int, depth: Int }

// Takes the outermost meters, and lists every meter, with each parent before its submeters.
pub spec fn places(outermost: [Meter], evidence: Evidence) -> [Place] {
  places_among(outermost, 0, 0, evidence)
}

pub spec fn places_among(
  siblings: [Meter],
  overrun: Int,
  depth: Int,
  evidence: Evidence,
) -> [Place] {
  siblings.flat_map(
    meter => places_within(meter, trusted_part(meter, overrun, evidence), depth, evidence)
  )
}

pub spec fn places_within(meter: Meter, trusted: Int, depth: Int, evidence: Evidence) -> [Place] {
  overrun = max(submetered(meter, evidence) - trusted, 0)
  [Place { meter, evidence, trusted, depth }] + meter.submeters.flat_map(
    submeter => places_within(
      submeter,
      trusted_part(submeter, overrun, evidence),
      depth + 1,
      evidence,
    )
  )
}

// Each sibling gives up the whole overrun.
pub spec fn trusted_part(meter: Meter, overrun: Int, evidence: Evidence) -> Int {
  min(shown(meter, evidence), max(implied(meter, evidence) - overrun, 0))
}

// The water that's counted at a meter.
pub spec fn share_at(meter: Meter, trusted: Int, evidence: Evidence) -> Int {
  if has_hidden_branch(meter, evidence) { 0 } else { max(trusted - submetered(meter, evidence), 0) }
}

// The water that's counted for a tower.
pub spec fn water_at(tower: Text, listed: [Place]) -> Int {
  listed.sum(place => if place.meter.tower == tower {
    share_at(place.meter, place.trusted, place.evidence)
  } else {
    0
  })
}

pub spec fn are_rows_of(flows: [Flow], places: [Place]) -> Bool {
  flows.size == places.size and every at in 0..flows.size { is_row_of(flows[at], places[at]) }
}

pub spec fn is_row_of(flow: Flow, place: Place) -> Bool {
  opaque
  Place { meter, evidence, .. } = place
  flow.meter == meter.id
    and flow.tower == meter.tower
    and flow.depth == place.depth
    and (flow.metered is not none) == is_read(meter, evidence)
    and (if flow.metered is some(volume) { volume.units == untrimmed(meter.id, evidence) })
    and has_due_adjustments(flow, meter, evidence)
    and flow.counted.units == share_at(meter, place.trusted, evidence)
    and is_fault_of(flow.fault, place)
}

// A row says how its meter was read and trimmed, and says nothing of the kind if it wasn't.
pub spec fn has_due_adjustments(flow: Flow, meter: Meter, evidence: Evidence) -> Bool {
  history = evidence.about(meter.id)
  volume = trimmed(meter.id, evidence)
  if is_read(meter, evidence) {
    flow.opening_stand_in == stand_in(history, evidence.period.start)
      and flow.closing_stand_in == stand_in(history, evidence.period.end)
      and are_reset_dates(flow.reset_dates, history)
      and (flow.trimmed_to is not none) == (volume != untrimmed(meter.id, evidence))
      and (if flow.trimmed_to is some(listed) { listed.units == volume })
  } else {
    flow.opening_stand_in is none
      and flow.closing_stand_in is none
      and flow.reset_dates.is_empty()
      and flow.trimmed_to is none
  }
}

// A meter has no fault just if none of them applies, and otherwise it has one that does.
spec fn is_fault_of(fault: Fault?, place: Place) -> Bool {
  Place { meter, evidence, .. } = place
  is_unread = not is_read(meter, evidence)
  is_above_parent = place.trusted < shown(meter, evidence)
  has_contradictory_submeter = any submeter in meter.submeters {
    is_contradictory(submeter, evidence)
  }

  match fault {
    none => not (is_unread
      or is_contradictory(meter, evidence)
      or is_above_parent
      or has_hidden_branch(meter, evidence)
      or has_contradictory_submeter)
    some(:unread(defect)) => is_unread and is_in(defect, evidence.about(meter.id))
    some(:below_submeters) => is_contradictory(meter, evidence)
    some(:above_parent) => is_above_parent
    some(:hidden_branch) => has_hidden_branch(meter, evidence)
    some(:contradictory_submeter) => has_contradictory_submeter
  }
}

spec fn has_hidden_branch(meter: Meter, evidence: Evidence) -> Bool {
  any submeter in meter.submeters { may_divert(submeter, meter.tower, evidence) }
}
