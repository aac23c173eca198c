// The bill in examples/as-read, and the parts of any bill that several tests look at.
import json
import waterbill { Bill, Site, Tariff, Volume }

const as_read_site: Str = embed "../../examples/as-read/site.json"
const as_read_tariff: Str = embed "../../examples/as-read/tariff.json"

pub fn as_read_bill() -> Bill {
  waterbill.calculate(
    json.decode_strict<Site>(as_read_site),
    json.decode_strict<Tariff>(as_read_tariff),
  )
}

pub fn credits(bill: Bill) -> List<Volume> { bill.water_balance.towers.map(tower => tower.credit) }

// Every note but those that say that a tower has no chloride sample, which each bill here has.
pub fn notes(bill: Bill) -> List<Text> { all_notes(bill).filter(note => not is_on_chloride(note)) }

// The notes on credits that the minimum raised.
pub fn raises(bill: Bill) -> List<Text> { notes(bill).filter(note => note.contains("minimum")) }

// The warnings are the notes that come after those on chloride.
pub fn warnings(bill: Bill) -> List<Text> {
  all = all_notes(bill)
  last_other = all.find_last_where(is_on_chloride) else panic("that note is always there")
  copy all[last_other + 1..]
}

fn all_notes(bill: Bill) -> List<Text> {
  waterbill.render(bill).lines().filter_map(line => Text(try line.strip_prefix("Note: ")))
}

fn is_on_chloride(note: Text) -> Bool { note.contains("has no chloride sample") }
