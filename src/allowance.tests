// How many corrections an employer may hand in each month.
import calls { Edit }
import tasks
import test_tabs { css }
import server/scenarios { TestClient, kill, start, wait }
import ../share/entries { Details }
import ./account { signed_in }
import ./filing
import ./helpers {
  accepting, case_file, for_members, hand_in, handing_in, importing, missed, move_clock_to,
  returning, set_up_january, withdrawing,
}
import ./correction { Id }
import ./main { play }
import ./people { clerk_of }

with scenarios, test_tabs

fn refusal(left: Str) -> Text {
  "An employer may hand in up to 50,000 corrections in a month. Yours has {left} left for January 2027."
}

// Hands in that many, and returns the first one's id.
fn fill_to(clerk: TestClient, count: Int) -> Id {
  first = hand_in(clerk, "M0", "2026-03", 100)
  for batch in for_members(count - 1, first: 1).chunks(500) { clerk.send(importing(clerk, batch)) }
  first
}

test "an employer hands in up to 50,000 in a month, whatever becomes of them" {
  set_time_limit(5m)
  play(() => {
    ((admin, ann), bo) = (set_up_january(), clerk_of("Bakery", "bo"))
    first = fill_to(ann, 49_999)
    for number in 2..12 { ann.send(withdrawing(ann, Id { ..first, number })) }
    expect ann.send(importing(ann, for_members(2, first: 49_999))) fails e
      and e.message == refusal("1")

    tab = ann.open_tab("/corrections/import")
    tab.type("Rows to import", "member,name,month,amount\nA,Ida,2026-03,5\nB,Bo,2026-03,5")
    wait(1s)
    expect tab.texts(css(".problems li")) == ["Line 3: {refusal("1")}"]
    expect tab.is_disabled("Hand in 2 corrections")
    tab.close()

    expect hand_in(ann, "A", "2026-03", 100).number == 50_000
    for round in 0..2 {
      expect hand_in(ann, "B", "2026-03", 100) fails e and e.message == refusal("0")
      id = Id { ..first, number: 12 + 2 * round }
      admin.send(returning(admin, id))
      was = case_file(ann, id).row.details
      _ = ann.send(Server.filing.amend(id.employer_id, id.number, Edit.of(was, Details {
        ..was,
        missed: 5,
      })))

      admin.send(accepting(admin, [id]))
      ann.send(withdrawing(ann, Id { ..id, number: id.number + 1 }))
      expect hand_in(bo, "B", "2026-0{round + 1}", 100).number == round + 1
      kill()
      start([])
    }

    // The month ends in UTC.
    move_clock_to("2027-01-31", at: "23:50")
    expect hand_in(signed_in("ann"), "B", "2026-03", 100) fails e and e.message == refusal("0")
    move_clock_to("2027-02-01", at: "00:00")
    expect hand_in(signed_in("ann"), "B", "2026-03", 100).number == 50_001
  })
}

test "of several that are handed in at once, only as many as are left get in" {
  set_time_limit(5m)
  play(() => {
    (_, ann) = set_up_january()
    _ = fill_to(ann, 49_998)
    racers = for_members(2, first: 50_000).map(details => ann.new_call(handing_in(ann, details)))
      + for_members(2, first: 50_002).map(details => ann.new_call(importing(ann, [details])))
    replies = tasks.map_index(racers.size, i => racers[i].send())
    expect replies.count(reply => reply.status() == 200) == 2
    expect replies.count(reply => reply.contains(refusal("0"))) == 2
  })
}
