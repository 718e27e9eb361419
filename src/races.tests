// People who act at once. A scene is too long for `simulate` to try more than about a dozen orders,
// so each test also gives each of its calls a turn at setting off first.
import calls { Edit }
import tasks
import server/scenarios { Call, Reply }
import ../share/stages { Stage }
import ./filing
import ./helpers {
  accepting, accepting_all, case_file, hand_in, hand_in_three, handing_in, importing, missed, month,
  pay, paying, preview, returning, reversing, set_up_bill, set_up_plan, transfer, withdrawing,
}
import ./main { play }
import ./payments
import ./people { clerk_of, invited }
import ./prices

// Returns the replies in the order of the calls.
fn race(racers: [Call]) -> List<Reply> {
  (count, leader) = (racers.size, each(0..racers.size))
  replies =
    simulate(only: [], () => tasks.map_index(count, i => racers[(leader + i) % count].send()))
  replies[count - leader..] + replies[..count - leader]
}

fn was_saved(reply: Reply) -> Bool { reply.status() == 200 }

test "of several copies that are handed in at once, one is saved" with scenarios {
  set_time_limit(3m)
  play(() => {
    (ann, details) = (clerk_of("Mill", "ann"), missed("M1", "2027-01", 9))
    id = hand_in(ann, "M2", "2027-01", 9)
    replies = race([
      ann.new_call(handing_in(ann, details)),
      ann.new_call(handing_in(ann, details)),
      ann.new_call(importing(ann, [details])),
      ann.new_call(
        Server.filing.amend(id.employer_id, 1, Edit.of(missed("M2", "2027-01", 9), details))
      ),
    ])

    expect replies.count(was_saved) == 1
    expect replies.count(reply => reply.contains("is still open")) == 3
    expect hand_in(ann, "M3", "2027-01", 9).number == if was_saved(replies[3]) { 2 } else { 3 }
  })
}

test "of several decisions at once, just one counts" with scenarios {
  set_time_limit(3m)
  play(() => {
    (admin, ann) = set_up_plan()
    id = hand_in(ann, "M1", "2027-01", 100)
    stages: List<Stage> = [:accepted, :returned, :accepted, :withdrawn]
    replies = race([
      admin.new_call(accepting(admin, [id])),
      admin.new_call(returning(admin, id)),
      admin.new_call(accepting(admin, [id])),
      ann.new_call(withdrawing(ann, id)),
    ])

    saved = case_file(admin, id)
    expect replies.count(was_saved) == 1 and saved.history.size == 2
    expect replies.find_where(was_saved) is some(winner) and saved.row.stage == stages[winner]
  })
}

test "an acceptance that races a new price or an amendment fixes the sum that was seen, or none"
    with scenarios {
  set_time_limit(3m)
  play(() => {
    (admin, ann) = set_up_plan()
    id = hand_in(ann, "M1", "2027-01", 100)
    halving = Edit.of(missed("M1", "2027-01", 100), missed("M1", "2027-01", 50))
    rivals = [
      (admin.new_call(Server.prices.change(month("2027-03"), Edit.of(12, 13))), "130.00"),
      (admin.new_call(Server.prices.change(month("2027-01"), Edit.of(10, 8))), "150.00"),
      (ann.new_call(Server.filing.amend(id.employer_id, 1, halving)), "60.00"),
    ]

    which = each(0..3)
    (rival, new_sum) = rivals[which]
    [acceptance, change] = race([admin.new_call(accepting(admin, [id])), copy rival]) else never
    row = case_file(ann, id).row
    owed = "{(row.quote else panic("both months have prices")).cost.owed()}"
    if was_saved(acceptance) {
      // A price can still be mended afterward, but the correction can't.
      expect row.stage is :accepted and owed == "120.00" and was_saved(change) == (which < 2)
    } else {
      expect row.stage is :waiting and owed == new_sum and was_saved(change)
      expect acceptance.contains("has changed since")
    }
  })
}

test "when Accept all races a change to one that it takes, it accepts all of them or none"
    with scenarios {
  set_time_limit(3m)
  play(() => {
    ((admin, ann, ids), (zoe, _)) = (hand_in_three(), invited("zoe", :administrator))
    rivals: List<(Call, List<Stage>)> = [
      (zoe.new_call(accepting_all(zoe)), [:accepted, :accepted, :accepted]),
      (zoe.new_call(returning(zoe, ids[2])), [:waiting, :waiting, :returned]),
      (ann.new_call(withdrawing(ann, ids[1])), [:waiting, :withdrawn, :waiting]),
    ]

    (rival, if_overtaken) = rivals[each(0..3)]
    [acceptance, change] = race([admin.new_call(accepting_all(admin)), copy rival]) else never
    files = ids.map(id => case_file(ann, id))
    expect was_saved(acceptance) != was_saved(change)
    expect files.map(it => it.row.stage)
      == if was_saved(acceptance) { List.filled(3, Stage.accepted) } else { if_overtaken }
    expect files.all(it => it.history.size == if it.row.stage is :waiting { 1 } else { 2 })
  })
}

test "a repeat that races its original's acceptance is refused either way" with scenarios {
  set_time_limit(3m)
  play(() => {
    (admin, ann) = set_up_plan()
    (id, repeat) = (hand_in(ann, "M1", "2027-01", 100), missed("M1", "2027-01", 100))
    replies = race([
      admin.new_call(accepting(admin, [id])),
      ann.new_call(handing_in(ann, repeat)),
      ann.new_call(importing(ann, [repeat])),
    ])

    expect replies.map(reply => reply.status()) == [200, 400, 400]
    expect case_file(ann, id).others.is_empty()
  })
}

test "of two payments that were previewed together, one is saved" with scenarios {
  set_time_limit(3m)
  play(() => {
    ((admin, ann, mill), (zoe, _)) = (set_up_bill(), invited("zoe", :administrator))
    replies = race([
      admin.new_call(paying(admin, mill, transfer(100, "A"))),
      zoe.new_call(paying(zoe, mill, transfer(100, "B"))),
    ])

    listed = ann.send(Server.payments.list(mill))
    expect replies.count(was_saved) == 1
    expect replies.count(reply => reply.contains("changed since your preview")) == 1
    expect listed.rows.map(row => row.transfer.reference)
      == [if was_saved(replies[0]) { "A" } else { "B" }]
    expect listed.balance.outstanding == 140
  })
}

test "a payment that races two reversals gets the shares that were previewed, or isn't saved"
    with scenarios {
  set_time_limit(3m)
  play(() => {
    (admin, ann, mill) = set_up_bill()
    first = pay(admin, mill, 120, "A")
    [payment, reversal, repeat] = race([
      admin.new_call(paying(admin, mill, transfer(60, "B"))),
      admin.new_call(reversing(first)),
      admin.new_call(reversing(first)),
    ]) else never

    expect was_saved(reversal) != was_saved(repeat)
    expect ann.send(Server.payments.list(mill)).balance.paid
      == if was_saved(payment) { 60 } else { 0 }
    if was_saved(payment) {
      expect ann.send(Server.payments.get(mill, 2)).credits.map(it => it.member_number) == ["M2"]
    } else {
      expect payment.contains("changed since your preview")
    }
  })
}
