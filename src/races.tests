// People who act at once. A scene is too long for `simulate` to try more than about a dozen orders,
// so each test also gives each of its calls a turn at setting off first.
import calls { Edit, Seen }
import tasks
import server/scenarios { Call, Reply }
import ../share/stages { Stage }
import ./filing
import ./helpers {
  accepting, case_file, hand_in, handing_in, importing, missed, month, preview, returning,
  set_up_plan,
}
import ./main { play }
import ./people { clerk_of }
import ./prices

// Returns the replies in the order of the calls.
fn race(racers: [Call]) -> List<Reply> {
  (count, leader) = (racers.size, each(0..racers.size))
  replies =
    simulate(only: [], () => tasks.map_index(count, i => racers[(leader + i) % count].send()))
  replies[count - leader..] + replies[..count - leader]
}

fn was_saved(reply: Reply) -> Bool { reply.status() == 200 }

test "of several copies that are handed in at once, one is saved" with scenarios {
  set_time_limit(3m)
  play(() => {
    (ann, details) = (clerk_of("Mill", "ann"), missed("M1", "2027-01", 9))
    id = hand_in(ann, "M2", "2027-01", 9)
    replies = race([
      ann.new_call(handing_in(ann, details)),
      ann.new_call(handing_in(ann, details)),
      ann.new_call(importing(ann, [details])),
      ann.new_call(
        Server.filing.amend(id.employer_id, 1, Edit.of(missed("M2", "2027-01", 9), details))
      ),
    ])

    expect replies.count(was_saved) == 1
    expect replies.count(reply => reply.contains("is still open")) == 3
    expect hand_in(ann, "M3", "2027-01", 9).number == if was_saved(replies[3]) { 2 } else { 3 }
  })
}

test "of several decisions at once, just one counts" with scenarios {
  set_time_limit(3m)
  play(() => {
    (admin, ann) = set_up_plan()
    id = hand_in(ann, "M1", "2027-01", 100)
    stages: List<Stage> = [:accepted, :returned, :accepted, :withdrawn]
    replies = race([
      admin.new_call(accepting(admin, [id])),
      admin.new_call(returning(admin, id)),
      admin.new_call(accepting(admin, [id])),
      ann.new_call(Server.filing.withdraw(Seen.of(preview(ann, id).version))),
    ])

    saved = case_file(admin, id)
    expect replies.count(was_saved) == 1 and saved.history.size == 2
    expect replies.find_where(was_saved) is some(winner) and saved.row.stage == stages[winner]
  })
}

test "an acceptance that races a new price or an amendment fixes the sum that was seen, or none"
    with scenarios {
  set_time_limit(3m)
  play(() => {
    (admin, ann) = set_up_plan()
    id = hand_in(ann, "M1", "2027-01", 100)
    halving = Edit.of(missed("M1", "2027-01", 100), missed("M1", "2027-01", 50))
    rivals = [
      (admin.new_call(Server.prices.change(month("2027-03"), Edit.of(12, 13))), "130.00"),
      (admin.new_call(Server.prices.change(month("2027-01"), Edit.of(10, 8))), "150.00"),
      (ann.new_call(Server.filing.amend(id.employer_id, 1, halving)), "60.00"),
    ]

    which = each(0..3)
    (rival, new_sum) = rivals[which]
    [acceptance, change] = race([admin.new_call(accepting(admin, [id])), copy rival]) else never
    row = case_file(ann, id).row
    owed = "{(row.quote else panic("both months have prices")).cost.owed()}"
    if was_saved(acceptance) {
      // A price can still be mended afterward, but the correction can't.
      expect row.stage is :accepted and owed == "120.00" and was_saved(change) == (which < 2)
    } else {
      expect row.stage is :waiting and owed == new_sum and was_saved(change)
      expect acceptance.contains("has changed since")
    }
  })
}

test "a repeat that races its original's acceptance is refused either way" with scenarios {
  set_time_limit(3m)
  play(() => {
    (admin, ann) = set_up_plan()
    (id, repeat) = (hand_in(ann, "M1", "2027-01", 100), missed("M1", "2027-01", 100))
    replies = race([
      admin.new_call(accepting(admin, [id])),
      ann.new_call(handing_in(ann, repeat)),
      ann.new_call(importing(ann, [repeat])),
    ])

    expect replies.map(reply => reply.status()) == [200, 400, 400]
    expect case_file(ann, id).others.is_empty()
  })
}
