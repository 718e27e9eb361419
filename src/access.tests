import calls { Edit, Seen }
import test_tabs { BrowserTab, css }
import server/access_test { Customer }
import server/scenarios { Reply, TestClient, anonymous, wait }
import server/two_worlds
import ../share/entries { Details, MemberNumber, MonthlyPrice }
import ./account { signed_in }
import ./helpers {
  accepting, credited, fill_in, for_members, hand_in, handing_in, importing, missed, month,
  move_to_bakery, pay, paying, preview, returning, reversing, set_up_bill, set_up_plan, transfer,
  withdrawing,
}
import ./main { play }
import ./people { Invitation, clerk_of, invited, move_clerk }
import ./employers
import ./filing
import ./correction { Id, QuotedPrice }
import ./corrections { Version }
import ./payment { PaymentId }
import ./payments
import ./prices
import ./recording { PaymentPreview }
import ./statements

// This finds each export by itself. It fails if one lets an employer's clerk see or change what's
// another employer's, or do what's only for administrators.
test "each route keeps employers apart" with scenarios {
  set_time_limit(5m)
  access_test.run(play, set_up_employer, [
    :shared("/_calls/account/join"),
    :shared("/_calls/reset/*"),
    :shared("/_calls/prices/list"),
  ])
}

// The test above lets a `:shared` route send anything. This one plays a scene twice, changing only
// a secret, and fails if any route then sends an outsider something different.
test "only an administrator can tell what someone's email address is" with scenarios {
  set_time_limit(5m)
  two_worlds.run(play, worlds => {
    (admin, (bo, _)) = (signed_in("admin"), invited("bo"))
    _ = worlds.secretly_either(
      owner: admin,
      outsiders: [copy bo, anonymous()],
      () => admin.post_call(Server.people.invite(Invitation {
        name: "Ann",
        email: "ann@example.com",
        position: :unassigned,
      })),
      () => admin.post_call(Server.people.invite(Invitation {
        name: "Ann",
        email: "amy@example.com",
        position: :unassigned,
      })),
    )

    // The test can't make up a preview by itself.
    price = QuotedPrice { month: month("2027-01"), price: 12, revision: 0 }
    made_up = PaymentPreview {
      employer_id: "mill",
      transfer: transfer(1, "A"),
      price,
      revision: 0,
      portions: [],
    }

    for outsider in [bo, anonymous()] {
      _ = outsider.post_call(Server.recording.record(Seen.of(made_up)))
    }
  })
}

test "an employer can't tell that another has corrections, even for the same member and month"
    with scenarios {
  set_time_limit(5m)
  two_worlds.run(play, worlds => {
    ((admin, ann), bo, (cy, _)) = (set_up_plan(), clerk_of("Bakery", "bo"), invited("cy"))
    mill = copy ann.send(Server.employers.list())[0].id
    _ = worlds.secretly(
      owner: ann,
      outsiders: [copy bo, copy cy],
      () => take_every_step(admin, ann),
    )

    // The made-up writes change one input at a time, so they seldom have the right id and version.
    for outsider in [bo, cy] { meddle(outsider, mill) }

    admin.send(accepting(admin, [hand_in(bo, "M1", "2027-01", 5)]))
    _ = hand_in(bo, "M1", "2027-02", 5)
    batch = for_members(3, first: 2, when: "2027-01", amount: 5)
    _ = bo.send(Server.filing.check_batch(batch))
    bo.send(importing(bo, batch))
  })
}

test "an employer can't tell that another has paid, even with the same reference" with scenarios {
  set_time_limit(5m)
  two_worlds.run(play, worlds => {
    ((admin, ann, mill), bo, (cy, _)) = (set_up_bill(), clerk_of("Bakery", "bo"), invited("cy"))
    own = hand_in(bo, "7", "2026-03", 100)
    admin.send(accepting(admin, [own]))
    _ = worlds.secretly(owner: ann, outsiders: [copy bo, copy cy], () => {
      admin.send(reversing(pay(admin, mill, 110, "A")))
      admin.post_call(paying(admin, mill, transfer(100, "B")))
    })

    for outsider in [copy bo, cy] {
      meddle(outsider, mill)
      _ = outsider.post_call(Server.payments.list(mill))
      _ = outsider.post_call(Server.payments.get(mill, 1))
      _ = outsider.post_call(reversing(PaymentId { employer_id: mill, number: 2 }))
      _ = outsider.post_call(Server.recording.preview(mill, transfer(200, "B")))
    }

    _ = credited(bo, pay(admin, own.employer_id, 120, "B"))
  })
}

// Leaves a correction at each stage, one that was amended, a further amount, and one with no price.
fn take_every_step(admin: TestClient, clerk: TestClient) -> Reply {
  admin.send(accepting(admin, [hand_in(clerk, "M1", "2027-01", 100)]))
  admin.send(returning(admin, hand_in(clerk, "M2", "2027-01", 100)))
  clerk.send(withdrawing(clerk, hand_in(clerk, "M3", "2027-01", 100)))

  amended = hand_in(clerk, "M4", "2027-01", 1_000)
  admin.send(returning(admin, amended))
  change = Edit.of(missed("M4", "2027-01", 1_000), missed("M4", "2027-01", 100))
  _ = clerk.send(Server.filing.amend(amended.employer_id, amended.number, change))

  _ = clerk.send(handing_in(clerk, Details { ..missed("M1", "2027-01", 5), is_further: true }))
  clerk.post_call(importing(clerk, [missed("M1", "2027-02", 70), missed("M1", "2020-01", 70)]))
}

// Tries to read, amend and withdraw the first four of those, knowing just what they say.
fn meddle(outsider: TestClient, employer_id: Text) {
  _ = outsider.post_call(Server.statements.get(employer_id, month("2027-03")))
  for i, revision in [2, 2, 2, 3] {
    id = Id { employer_id, number: i + 1 }
    saved = missed(MemberNumber.of("M{id.number}") else never, "2027-01", 100)
    _ = outsider.post_call(Server.corrections.get(employer_id, id.number))
    _ = outsider.post_call(Server.filing.amend(employer_id, id.number, Edit.of(saved, saved)))
    _ = outsider.post_call(Server.filing.withdraw(Seen.of(Version { id, revision })))
  }
}

test "a clerk who moves to another employer, or to none, loses the old one's corrections"
    with scenarios {
  play(() => {
    (admin, ann) = (signed_in("admin"), clerk_of("Mill", "ann"))
    id = hand_in(ann, "M1", "2027-01", 100)
    _ = move_to_bakery(admin)
    expect ann.send(Server.corrections.get(id.employer_id, 1)) fails e and e.kind is :not_found
    expect ann.send(Server.filing.members()).is_empty()

    // Nor does a spell as an administrator leave them with their old employer.
    move_clerk(admin, "ann", :clerk(id.employer_id))
    move_clerk(admin, "ann", each(:unassigned, :administrator))
    move_clerk(admin, "ann", :unassigned)
    expect ann.send(Server.corrections.get(id.employer_id, 1)) fails e and e.kind is :not_found
  })
}

test "whenever a clerk is moved, nothing that they'd typed reaches their new employer"
    with scenarios, test_tabs {
  set_time_limit(3m)
  play(() => {
    (admin, ann, bo) = (signed_in("admin"), clerk_of("Mill", "ann"), clerk_of("Bakery", "bo"))
    tab = type_a_member(ann, each(:form, :sheet, :amendment))
    is_on_its_way = each(false, true)
    if is_on_its_way {
      tab.set_network(:late_request(5s))
      tab.click(css("main button.primary"))
    }

    _ = move_to_bakery(admin)
    wait(20s)
    if tab.count(css("main button.primary:enabled")) > 0 { tab.click(css("main button.primary")) }
    wait(20s)
    expect bo.send(Server.filing.members()).is_empty()
  })
}

type WayIn = form | sheet | amendment

// Returns a tab in which all that's left is to hand it in.
fn type_a_member(clerk: TestClient, way: WayIn) -> BrowserTab {
  id = hand_in(clerk, "M1", "2027-01", 100)
  tab = clerk.open_tab(match way {
    :form => "/corrections/new"
    :sheet => "/corrections/import"
    :amendment => "/corrections/{id.employer_id}/{id.number}/amend"
  })

  if way is :sheet {
    tab.type("Rows to import", "member,name,month,amount\nM2,Ida Lund,2026-12,5")
  } else {
    fill_in(tab, ["M2", "Ida Lund", "December 2026", "5"])
  }

  expect tab.is_enabled(css("main button.primary"))
  tab
}

// This is called for each of two employers, on one server.
fn set_up_employer(name: Str) -> Customer {
  admin = signed_in("admin")
  position = people.Position.clerk(admin.send(Server.employers.add(name)))
  ((clerk, _), (signed_out, _)) = (invited(name, position), invited("old-{name}", position))
  (leaver, leaver_id) = invited("left-{name}", position)
  expect signed_out.post("/_calls/sign_out", "").status() == 204
  add_corrections(admin, clerk, MemberNumber.of(name) else panic("the names are plain words"))
  Customer {
    people: [clerk],
    staff: [copy admin],
    staff_only: [
      "/_calls/employers/add",
      "/_calls/employers/rename",
      "/_calls/people/*",
      "/_calls/prices/add",
      "/_calls/prices/add_batch",
      "/_calls/prices/change",
      "/_calls/recording/*",
      "/_calls/review/*",
    ],
    refused: [(signed_out, "/_calls/account/me")],
    leavers: [(leaver, admin.new_call(Server.people.set_disabled(leaver_id, true)))],
  }
}

// Takes a member's corrections through each step, so that the test has requests to copy.
fn add_corrections(admin: TestClient, clerk: TestClient, member: MemberNumber) {
  batch = ["2027-01", "2027-03"].map(when => MonthlyPrice { month: month(when), price: 10 })
  admin.send(Server.prices.add_batch(batch))
  first = hand_in(clerk, member, "2027-01", 100)
  admin.send(accepting(admin, [first]))
  _ = clerk.send(Server.statements.get(first.employer_id, month("2027-03")))
  _ = credited(clerk, pay(admin, first.employer_id, 30, "First"))
  admin.send(reversing(pay(admin, first.employer_id, 20, "Second")))

  further = Details { ..missed(member, "2027-01", 5), is_further: true }
  admin.send(returning(admin, clerk.send(handing_in(clerk, further))))
  _ = hand_in(clerk, "M2", "2027-01", 7)
  clerk.send(importing(clerk, [missed("M3", "2027-01", 8), missed("M4", "2027-01", 9)]))
}
