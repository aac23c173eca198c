// The example tariff, and the variations on it that the tests bill at.
import json
import waterbill { Tariff, Volume }

const example_json: Str = embed "../../examples/tariff.json"

// It has no grace, no tolerance and no minimum.
pub fn example_tariff() -> Tariff { json.decode<Tariff>(example_json) }

pub fn lenient_tariff() -> Tariff {
  Tariff { ..example_tariff(), reading_grace_days: 3, meter_tolerance_percent: 2 }
}

pub fn tariff_with_minimum(minimum: Volume) -> Tariff {
  Tariff { ..example_tariff(), fallback_credit_minimum: minimum }
}
