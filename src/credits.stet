// Adds a payment's shares up into one credit for each member.
import fields
import ../share/costing { Cost, Units }
import ../share/entries { MemberNumber, Name, member_key }

pub data Credit { member_number: MemberNumber, member_name: Name, paid: Cost, units: Units }

pub Credit is fields.Fields

// `parts` has a credit for each share. The members come in the order of their first shares, and
// each is named as in their last.
pub fn by_member(parts: [Credit]) -> List<Credit> {
  // No cent or unit is made or lost.
  claim have_same_totals(result, parts)

  var credits = Map<Text, Credit>()
  for done, part in parts {
    invariant have_same_totals(credits.values(), parts[..done])

    member = member_key(part.member_number)
    credits[member] = if credits.get(member) is some(earlier) {
      Credit { ..part, paid: earlier.paid.plus(part.paid), units: earlier.units + part.units }
    } else {
      part
    }
  }

  credits.values()
}

spec fn have_same_totals(a: [Credit], b: [Credit]) -> Bool {
  a.sum(it => it.paid.shortfall.units) == b.sum(it => it.paid.shortfall.units)
    and a.sum(it => it.paid.growth.units) == b.sum(it => it.paid.growth.units)
    and a.sum(it => it.units.units) == b.sum(it => it.units.units)
}
