// Which numbers name the same member.
import calls { Edit }
import csv
import test_tabs { css }
import extra/data_table { Query }
import server/scenarios
import ../share/entries { Details, MemberNumber }
import ./filing
import ./helpers {
  accepting, case_file, hand_in, handing_in, importing, missed, open_correction, set_up_january,
}
import ./ledger
import ./main { play }
import ./people { clerk_of }

with scenarios, test_tabs

fn for_march(numbers: [Str]) -> List<Details> {
  numbers.map(number => missed(MemberNumber.of(number) else never, "2026-03", 100))
}

test "member 007's month isn't charged again to member 7" {
  play(() => {
    (admin, ann) = set_up_january()
    (first, other) = (hand_in(ann, "007", "2026-03", 100), hand_in(ann, "8", "2026-03", 100))
    repeat = missed("7", "2026-03", 100)
    change = Edit.of(missed("8", "2026-03", 100), repeat)
    for refusal in ["is still open", "has already been accepted"] {
      message = "Correction 1 for member 007 and March 2026 {refusal}."
      expect ann.send(handing_in(ann, repeat)) fails e and e.message.starts_with(message)
      expect ann.send(importing(ann, [repeat])) fails e and e.message.starts_with(message)
      expect ann.send(Server.filing.amend(other.employer_id, other.number, change)) fails e
        and e.message.starts_with(message)
      if refusal == "is still open" { admin.send(accepting(admin, [first])) }
    }

    further = ann.send(handing_in(ann, Details { ..missed("7", "2026-03", 50), is_further: true }))
    for (id, shown, owed) in [(first, "007", "$120.00"), (further, "7", "$60.00")] {
      tab = open_correction(ann, id)
      expect tab.texts(css("hgroup p")) == ["Correction {id.number} · Mill · Member {shown}"]
      expect tab.texts(css(".bill .sum dd")) == [owed] and tab.count(css(".others li")) == 1
    }

    form = ann.open_tab("/corrections/new")
    form.type("Member number", "7")
    expect form.texts(css("[role=option]")) == ["7 · Member 7"]
  })
}

test "leading zeros are ignored only in a number that's all digits, and only within an employer" {
  play(() => {
    ((_, ann), bo) = (set_up_january(), clerk_of("Bakery", "bo"))
    expect ann.send(importing(ann, for_march(["0042", "42"]))) fails e
      and e.message == "Member 42 is listed twice for March 2026."
    expect ann.send(importing(ann, for_march(["0", "000"]))) fails e
      and e.message == "Member 0 is listed twice for March 2026."
    expect ann.send(Server.filing.members()).is_empty()

    ann.send(importing(ann, for_march(["M007", "M7", "0A", "A", "007"])))
    expect ann.send(Server.filing.members()).size == 5
    expect hand_in(bo, "7", "2026-03", 100).number == 1
  })
}

test "however a member's number is typed, each screen finds them and shows it as it was typed" {
  set_time_limit(3m)
  play(() => {
    (admin, ann) = set_up_january()
    spellings: List<MemberNumber> = each(
      ["93", "093", "00000000000000000093"],
      ["0", "00000", "000000"],
      ["9999999999999999999", "09999999999999999999"],
      ["xy-4", "Xy-4", "XY-4"],
    )

    (older, newer) = (spellings[each(0, spellings.size - 1)], spellings[1])
    ids = [(older, "2026-02"), (newer, "2026-03")].map(((number, when)) => {
      ann.send(handing_in(ann, Details { ..missed(number, when, 100), member_name: "Ida" }))
    })

    _ = hand_in(ann, "M", "2026-03", 100)
    expect case_file(ann, ids[0]).others.map(row => row.id) == [ids[1]]
    form = ann.open_tab("/corrections/new")
    for typed in spellings {
      found = ann.send(Server.ledger.list(:waiting, Query { search: "{typed} ida" }))
      expect found.page.rows.map(row => row.id) == ids
      form.type("Member number", typed)
      expect form.texts(css("[role=option]")) == ["{newer} · Ida"]
    }

    expect ann.open_tab("/?search=ida").texts(css(".member small")) == [Text(older), Text(newer)]
    admin.send(accepting(admin, [ids[1]]))
    tab = open_correction(ann, ids[1])
    expect tab.texts(css("hgroup p")) == ["Correction 2 · Mill · Member {newer}"]
    expect tab.texts(css(".history p"))[0] == "Handed in: $100.00 for Ida ({newer}), March 2026"
    tab.visit("/statements/{ids[1].employer_id}/2027-01")
    tab.click("Download CSV")

    // The file puts a mark before a number that a spreadsheet would rewrite.
    mark = if newer.starts_with("0") { "'" } else { "" }
    expect csv.rows(tab.downloads()[0].text(), ',')[1][1] == "{mark}{newer}"
  })
}

test "the form suggests the first eight members that match" {
  play(() => {
    (_, ann) = set_up_january()
    numbers = List.filled_by(9, i => "{1700 + i}")
    ann.send(importing(ann, for_march(numbers.map(it => it[..]))))
    form = ann.open_tab("/corrections/new")
    form.type("Member number", "17")
    expect form.texts(css("[role=option]")) == numbers[..8].map(it => "{it} · Member {it}")
    form.type("Member number", "1708")
    expect form.texts(css("[role=option]")) == ["1708 · Member 1708"]
  })
}
