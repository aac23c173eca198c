// The input that every rule about meters starts from. None of this runs: it's only for proofs.
import ./meters { Meter }
import ./period { Period }
import ./quantities { Percent }
import ./reading_rules { History, as_counted }
import ./readings { Reading, Reset }
import ./tariff { GraceDays }

// All that a site and a tariff say about the meters' volumes, as claims see it.
pub spec data Evidence {
  supply_meters: List<Meter>,
  drain_meters: List<Meter>,
  readings: List<Reading>,
  resets: List<Reset>,
  period: Period,
  grace_days: GraceDays,
  tolerance: Percent,
}

pub spec fn Evidence.about(self, meter: Str) -> History {
  History {
    readings: as_counted(@readings_of(meter), @resets_of(meter)),
    resets: @resets_of(meter),
    period: @period,
    grace_days: if @is_utility_meter(meter) { 0 } else { @grace_days },
  }
}

pub spec fn Evidence.readings_of(self, meter: Str) -> [Reading] {
  @readings.filter(reading => reading.meter == meter)
}

pub spec fn Evidence.resets_of(self, meter: Str) -> [Reset] {
  @resets.filter(reset => reset.meter == meter)
}

pub spec fn Evidence.is_utility_meter(self, id: Str) -> Bool {
  any meter in @supply_meters { meter.id == id }
}
