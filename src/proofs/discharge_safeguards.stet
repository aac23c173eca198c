// The lemmas behind discharge_safeguards.stet.
part of discharge_safeguards

import ../ceiling_rules { ceiling, ceiling_within, has_ceiling }
import ../meter_rules { implied, trusted_part }

proof fn ceiling_fits_the_meter(tower: Text, meter: Meter, trusted: Int, evidence: Evidence) {
  claim ceiling_within(tower, meter, trusted, evidence)
    <= if carries(meter, tower) { implied(meter, evidence) } else { 0 }
}

proof fn ceiling_fits_the_outfalls(tower: Text, outfalls: [Meter], evidence: Evidence) {
  spec used = outfalls_of(tower, outfalls)

  claim if are_believable(used, evidence) {
    has_ceiling(tower, outfalls, evidence)
      and ceiling(tower, outfalls, evidence) <= used.sum(outfall => passed(outfall, evidence))
  }

  prove every meter in outfalls {
    ceiling_within(tower, meter, trusted_part(meter, 0, evidence), evidence)
      <= if carries(meter, tower) { implied(meter, evidence) } else { 0 }
  } by {
    ceiling_fits_the_meter(tower, meter, trusted_part(meter, 0, evidence), evidence)
  }
}
