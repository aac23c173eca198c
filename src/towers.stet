// Balances a tower's intake against its drainage, and determines its evaporation credit.
import json { Json }
import ./ceilings { Headroom }
import ./meters { Fault, Flow }
import ./quantities { Percent, Quantity, Volume, remainder, total_volume }
import ./tariff { Tariff }

// Why a tower gets the fallback credit.
pub type Problem =
  | no_intake_meter
  | no_drain_meter
  | drained_more_than_intake
  | faulty_meter(FaultyMeter)

pub Problem is Json { tag = :member("problem") }

pub data FaultyMeter { meter: Text, fault: Fault }

// Why a tower's surcharges may be too low. It gets at most one, and a bill lists them in this
// order.
internal type Warning =
  // It's measured, with some intake and no drainage, so a drain meter may have stuck.
  | drained_nothing
  // Its intake and its drain both lack a meter or have one in doubt, so its discharge is unknown.
  | metered_on_neither_side
  // It gets the fallback, with some intake and no discharge, and is soundly metered on some side.
  | discharge_taken_as_zero

pub type TowerBalance {
  pub readonly tower: Text,
  // Where a meter is in doubt, these two leave out the water that's unread or doesn't fit.
  pub readonly intake: Volume,
  pub readonly drainage: Volume,
  // The water that isn't charged for as sewage.
  pub readonly credit: Volume,
  // What the credit would have been, if the tariff's minimum raised it.
  pub readonly credit_raised_from: Volume? = none,
  // The water that strength surcharges are charged on.
  pub readonly discharge: Volume,
  // If there are any, the credit is the tariff's fallback.
  pub readonly problems: List<Problem>,
  // Its Warning, if it has one. Callers and saved bills know each by its own field.
  pub readonly drained_nothing: Bool = false,
  pub readonly metered_on_neither_side: Bool = false,
  pub readonly discharge_taken_as_zero: Bool = false,
}
  // A tower is never credited with more water than entered it.
  claim @credit <= @intake

  // No ceiling lets it off the water that it's known to have drained.
  claim @discharge >= @drainage

pub TowerBalance is Json

internal fn TowerBalance.has_warning(self, warning: Warning) -> Bool {
  match warning {
    :drained_nothing => @drained_nothing
    :metered_on_neither_side => @metered_on_neither_side
    :discharge_taken_as_zero => @discharge_taken_as_zero
  }
}

// The rows of all the supply meters or all the drain meters, arranged so that one tower's are quick
// to find.
pub type Side { by_tower: Map<Text?, List<Flow>>, pub readonly flows: ProofOnly<List<Flow>> }
  claim every flow in @flows { @by_tower.has(flow.tower) }
  claim every tower, own in @by_tower { own == @flows.filter(flow => flow.tower == tower) }

pub fn Side.new(flows: [Flow]) -> Side {
  claim result.flows == flows

  Side { by_tower: flows.group_by(flow => flow.tower), flows: proof_only(flows) }
}

fn Side.serving(self, tower: Str) -> [Flow] {
  claim result == @flows.filter(flow => flow.serves(tower))

  @by_tower.get(Text(tower)) else []
}

pub fn balance(
  tower: Str,
  supply: Side,
  drains: Side,
  tariff: Tariff,
  headroom: Headroom?,
) -> TowerBalance {
  claim if succeeds { result.is_balance_of(tower, supply.flows, drains.flows) }
  claim if succeeds { result.follows_credit_rule(tariff) }
  claim if succeeds { result.has_due_warnings(supply.flows, drains.flows) }
  claim if succeeds {
    result.discharge.units
      == if headroom is some(room) {
        min(result.estimated_discharge(drains.flows), result.drainage.units + room)
      } else {
        result.estimated_discharge(drains.flows)
      }
  }

  intake = metering(supply.serving(tower), :no_intake_meter)
  drainage = metering(drains.serving(tower), :no_drain_meter)
  problems = problems_of(intake, drainage)
  (credit, credit_raised_from) = if problems.is_empty() {
    (intake.volume - drainage.volume, none)
  } else {
    fallback_credit(intake.volume, tariff)
  }

  discharge = discharge_of(drainage, intake.volume - credit, headroom)
  warning = warning_for(intake, drainage, discharge, is_measured: problems.is_empty())
  TowerBalance {
    tower,
    intake: intake.volume,
    drainage: drainage.volume,
    credit,
    credit_raised_from,
    discharge,
    problems,
    drained_nothing: warning == :drained_nothing,
    metered_on_neither_side: warning == :metered_on_neither_side,
    discharge_taken_as_zero: warning == :discharge_taken_as_zero,
  }
}

// What a tower's meters count on one side, and any reasons to doubt it.
data Metering { volume: Volume, problems: List<Problem> }

fn Metering.is_sound(self) -> Bool { @problems.is_empty() }

fn metering(own: [Flow], take if_unmetered: Problem) -> Metering {
  claim if succeeds { result.volume.units == own.sum(flow => flow.counted.units) }
  claim if succeeds {
    result.is_sound() == (own.size > 0 and every flow in own { flow.fault is none })
  }

  if own.is_empty() { return Metering { volume: 0, problems: [if_unmetered] } }
  Metering {
    volume: total_volume(own.map(flow => flow.counted)),
    problems: own.filter_map(flow => :faulty_meter(FaultyMeter {
      meter: flow.meter,
      fault: try flow.fault,
    })),
  }
}

fn problems_of(intake: Metering, drainage: Metering) -> List<Problem> {
  if not (intake.is_sound() and drainage.is_sound()) { return intake.problems + drainage.problems }
  if drainage.volume > intake.volume { [:drained_more_than_intake] } else { [] }
}

// Returns the credit, and the share that it was raised from, if it was.
fn fallback_credit(intake: Volume, tariff: Tariff) -> (Volume, Volume?) {
  share = intake.mul_div(tariff.fallback_credit_percent.units, 10_000, :down) else never

  // Even the minimum can't credit a tower with more water than entered it.
  least = min(tariff.fallback_credit_minimum, intake)
  if least > share { (least, share) } else { (share, none) }
}

// An unread drain meter mustn't erase the surcharge, so what isn't credited counts as discharged,
// as far as the drains leave room for it.
fn discharge_of(drainage: Metering, uncredited: Volume, headroom: Headroom?) -> Volume {
  if drainage.is_sound() { return drainage.volume }

  unaccounted = remainder(uncredited, drainage.volume)
  if headroom is some(room) and room < unaccounted.units {
    drainage.volume + Quantity.units(Int(room))
  } else {
    drainage.volume + unaccounted
  }
}

fn warning_for(
  intake: Metering,
  drainage: Metering,
  discharge: Volume,
  is_measured: Bool,
) -> Warning? {
  if not intake.is_sound() and not drainage.is_sound() { return :metered_on_neither_side }
  if intake.volume == 0 or discharge > 0 { return none }
  if is_measured { :drained_nothing } else { :discharge_taken_as_zero }
}

pub spec fn water_of(tower: Str, flows: [Flow]) -> Int {
  flows.sum(flow => if flow.serves(tower) { flow.counted.units } else { 0 })
}

// The tower has a meter among these, and none of its meters here is in doubt.
pub spec fn is_metered(tower: Str, flows: [Flow]) -> Bool {
  (any flow in flows { flow.serves(tower) }) and every flow in flows {
    if flow.serves(tower) { flow.fault is none }
  }
}

// It holds the water of the tower's own meters, and has no problems just when both sides are
// soundly metered and can both be true.
pub spec fn TowerBalance.is_balance_of(self, tower: Str, supply: [Flow], drains: [Flow]) -> Bool {
  is_sound = is_metered(tower, supply) and is_metered(tower, drains) and @drainage <= @intake
  @tower == tower
    and @intake.units == water_of(tower, supply)
    and @drainage.units == water_of(tower, drains)
    and @problems.is_empty() == is_sound
}

// A sound tower is credited with what didn't drain, and any other with the tariff's share, rounded
// down. If the minimum is more, it gets that, or all of its intake if that's less. A credit
// that's above the share says what it was raised from.
pub spec fn TowerBalance.follows_credit_rule(self, tariff: Tariff) -> Bool {
  share = @intake.units * tariff.fallback_credit_percent.units / 10_000
  minimum = tariff.fallback_credit_minimum.units
  if @problems.is_empty() {
    @credit.units == @intake.units - @drainage.units and @credit_raised_from is none
  } else {
    @credit.units == (if minimum > share { min(minimum, @intake.units) } else { share })
      and (@credit_raised_from is not none) == (@credit.units > share)
      and (if @credit_raised_from is some(before) { before.units == share })
  }
}

pub spec fn TowerBalance.has_due_warnings(self, supply: [Flow], drains: [Flow]) -> Bool {
  @drained_nothing == (@problems.is_empty() and @intake > 0 and @drainage == 0)
    and @metered_on_neither_side == not (is_metered(@tower, supply) or is_metered(@tower, drains))
    and @discharge_taken_as_zero
      == (not @problems.is_empty()
        and @intake > 0
        and @discharge == 0
        and not @metered_on_neither_side)
}

// The discharge before it's held to a ceiling. Without sound drain readings, that's at least the
// intake that the tower isn't credited with.
pub spec fn TowerBalance.estimated_discharge(self, drains: [Flow]) -> Int {
  if is_metered(@tower, drains) {
    @drainage.units
  } else {
    max(@drainage.units, @intake.units - @credit.units)
  }
}
