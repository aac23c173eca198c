// Picks out the parts of a bill that several tests look at.
import waterbill { Bill, Volume }

pub fn credits(bill: Bill) -> List<Volume> { bill.water_balance.towers.map(tower => tower.credit) }

// Every note but those that say that a tower has no chloride sample, which each bill here has.
pub fn notes(bill: Bill) -> List<Text> { all_notes(bill).filter(note => not is_on_chloride(note)) }

// The warnings are the notes that come after those on chloride.
pub fn warnings(bill: Bill) -> List<Text> {
  all = all_notes(bill)
  last_other = all.find_last_where(is_on_chloride) else panic("that note is always there")
  copy all[last_other + 1..]
}

fn all_notes(bill: Bill) -> List<Text> {
  waterbill.render(bill).lines().filter_map(line => Text(try line.strip_prefix("Note: ")))
}

fn is_on_chloride(note: Text) -> Bool { note.contains("has no chloride sample") }
