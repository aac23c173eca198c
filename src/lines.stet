// The lines of a bill. This is the only place where money is rounded.
import json { Json }
import ./quantities { Money, Quantity, Rate, TooLarge }

pub table Kind       | is_credit: Bool | title: Str {
  fixed              | false           | "Fixed charge"
  water              | false           | "Water"
  sewer              | false           | "Sewer"
  evaporation_credit | true            | "Evaporation credit"
  fallback_credit    | true            | "Fallback credit"
  surcharge          | false           | "Surcharge"
}

pub type Line {
  pub readonly kind: Kind,
  // What the line is for, such as a tower or a block of the tariff.
  pub readonly subject: Text,
  pub readonly quantity: Quantity,
  pub readonly rate: Rate,
  // This is negative for a credit.
  pub readonly amount: Money,
}
  // A line is its quantity times its rate, to the nearest cent, or rounded down for a credit.
  claim @quantity >= 0
  claim @kind.is_credit or @amount >= 0
  claim @amount.units
    == if @kind.is_credit {
      -(@quantity.units * @rate.units / steps_per_cent)
    } else {
      (@quantity.units * @rate.units + steps_per_cent / 2) / steps_per_cent
    }

pub Line is Json

// A quantity times a rate has 9 decimal places, and money has 2.
pub const steps_per_cent = 10_000_000

internal fn Line.new(kind: Kind, subject: Str, quantity: Quantity, rate: Rate) -> Line {
  require quantity >= 0
  claim if succeeds {
    result.kind == kind
      and result.subject == subject
      and result.quantity == quantity
      and result.rate == rate
  }

  // If credits could round up, several of them might exceed the sewer charge that they reduce.
  rounding: Round = if kind.is_credit { :down } else { :half_up }
  cents = quantity.units.mul_div(rate.units, steps_per_cent, rounding) else fail TooLarge {}
  Line {
    kind,
    subject,
    quantity,
    rate,
    amount: Money.units(if kind.is_credit { -cents } else { cents }),
  }
}

pub fn total(lines: [Line]) -> Money {
  claim if succeeds { result.units == cents_of(lines) }

  var sum: Money = 0
  for line in lines { sum = sum.checked_add(line.amount) else fail TooLarge {} }
  sum
}

pub spec fn cents_of(lines: [Line]) -> Int { lines.sum(line => line.amount.units) }

pub spec fn quantity_of(lines: [Line], kind: Kind) -> Int {
  lines.sum(line => if line.kind == kind { line.quantity.units } else { 0 })
}

pub spec fn credited_by(lines: [Line]) -> Int {
  lines.sum(line => if line.kind.is_credit { line.quantity.units } else { 0 })
}

pub proof fn totals_of_one_kind(lines: [Line], kind: Kind) {
  require not kind.is_credit, every line in lines { line.kind == kind }
  claim cents_of(lines) >= 0 and credited_by(lines) == 0
  claim quantity_of(lines, kind) == lines.sum(line => line.quantity.units)
  claim every other: Kind { other == kind or quantity_of(lines, other) == 0 }
}
