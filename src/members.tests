// Which numbers name the same member.
import calls { Edit }
import test_tabs { css }
import server/scenarios
import ../share/entries { Details, MemberNumber }
import ./filing
import ./helpers {
  accepting, hand_in, handing_in, importing, missed, open_correction, set_up_january,
}
import ./main { play }
import ./people { clerk_of }

with scenarios, test_tabs

fn for_march(numbers: [Str]) -> List<Details> {
  numbers.map(number => missed(MemberNumber.of(number) else never, "2026-03", 100))
}

test "member 007's month isn't charged again to member 7" {
  play(() => {
    (admin, ann) = set_up_january()
    (first, other) = (hand_in(ann, "007", "2026-03", 100), hand_in(ann, "8", "2026-03", 100))
    repeat = missed("7", "2026-03", 100)
    change = Edit.of(missed("8", "2026-03", 100), repeat)
    for refusal in ["is still open", "has already been accepted"] {
      message = "Correction 1 for member 007 and March 2026 {refusal}."
      expect ann.send(handing_in(ann, repeat)) fails e and e.message.starts_with(message)
      expect ann.send(importing(ann, [repeat])) fails e and e.message.starts_with(message)
      expect ann.send(Server.filing.amend(other.employer_id, other.number, change)) fails e
        and e.message.starts_with(message)
      if refusal == "is still open" { admin.send(accepting(admin, [first])) }
    }

    further = ann.send(handing_in(ann, Details { ..missed("7", "2026-03", 50), is_further: true }))
    for (id, shown, owed) in [(first, "007", "$120.00"), (further, "7", "$60.00")] {
      tab = open_correction(ann, id)
      expect tab.texts(css("hgroup p")) == ["Correction {id.number} · Mill · Member {shown}"]
      expect tab.texts(css(".bill .sum dd")) == [owed] and tab.count(css(".others li")) == 1
    }

    form = ann.open_tab("/corrections/new")
    form.type("Member number", "7")
    expect form.texts(css("[role=option]")) == ["7 · Member 7"]
  })
}

test "leading zeros are ignored only in a number that's all digits, and only within an employer" {
  play(() => {
    ((_, ann), bo) = (set_up_january(), clerk_of("Bakery", "bo"))
    expect ann.send(importing(ann, for_march(["0042", "42"]))) fails e
      and e.message == "Member 42 is listed twice for March 2026."
    expect ann.send(importing(ann, for_march(["0", "000"]))) fails e
      and e.message == "Member 0 is listed twice for March 2026."
    expect ann.send(Server.filing.members()).is_empty()

    ann.send(importing(ann, for_march(["M007", "M7", "0A", "A", "007"])))
    expect ann.send(Server.filing.members()).size == 5
    expect hand_in(bo, "7", "2026-03", 100).number == 1
  })
}
