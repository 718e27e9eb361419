// Adds a payment's shares up into one credit for each member.
import fields
import ../share/costing { Cost, Units }
import ../share/entries { MemberNumber, Name, member_key }

pub data Credit { member_number: MemberNumber, member_name: Name, paid: Cost, units: Units }

pub Credit is fields.Fields

// `parts` has a credit for each share. The members come in the order of their first shares, and
// each is named as in their last.
pub fn by_member(parts: [Credit]) -> List<Credit> {
  var credits = Map<Text, Credit>()
  for part in parts {
    member = member_key(part.member_number)
    credits[member] = if credits.get(member) is some(earlier) {
      Credit { ..part, paid: earlier.paid.plus(part.paid), units: earlier.units + part.units }
    } else {
      part
    }
  }

  credits.values()
}
