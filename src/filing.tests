import test_tabs { css }
import server/scenarios { anonymous, wait }
import ./account { signed_in }
import ./helpers {
  accepting, case_file, fill_in, hand_in, handing_in, importing, missed, move_to_bakery,
  open_correction, returning, set_up_january, set_up_plan, withdrawing,
}
import ./main { play }
import ./people { clerk_of, invited }

test "only a clerk with an employer can hand in a correction" with scenarios {
  play(() => {
    (ann, bo) = (clerk_of("Mill", "ann"), clerk_of("Bakery", "bo"))
    for_mill = handing_in(ann, missed("M1", "2027-02", 100))
    expect anonymous().send(for_mill) fails e and e.kind is :signed_out
    expect invited("cy").0.send(for_mill) fails e and e.kind is :forbidden
    expect signed_in("admin").send(for_mill) fails e and e.kind is :forbidden
    expect bo.send(for_mill) fails e and e.kind is :forbidden
    expect ann.send(for_mill).number == 1
    expect hand_in(bo, "M1", "2027-02", 100).number == 1
  })
}

test "a correction is for a month that has ended" with scenarios {
  play(() => {
    ann = clerk_of("Mill", "ann")
    for when in ["2027-03", "2028-01", "9999-12"] {
      expect ann.send(handing_in(ann, missed("M1", when, 100))) fails e
        and e.message.ends_with("hasn't ended yet.")
    }
  })
}

test "a member has one open correction for a month, however their number is typed" with scenarios {
  play(() => {
    ann = clerk_of("Mill", "ann")
    _ = ann.send(handing_in(ann, missed("M1", "2027-01", 100)))
    expect ann.send(handing_in(ann, missed("m1", "2027-01", 5))) fails e
      and e.message.starts_with("Correction 1 for member M1 and January 2027 is still open.")
    expect ann.send(handing_in(ann, missed("M1", "2027-02", 5))).number == 2
    expect ann.send(handing_in(ann, missed("M2", "2027-01", 5))).number == 3
  })
}

test "an accepted correction can't be amended or withdrawn, or handed in again by mistake"
    with scenarios {
  play(() => {
    (admin, ann) = set_up_plan()
    (id, details) = (hand_in(ann, "M1", "2027-01", 100), missed("M1", "2027-01", 100))
    admin.send(accepting(admin, [id]))

    lowering = Edit.of(details, missed("M1", "2027-01", 1))
    expect ann.send(Server.filing.amend(id.employer_id, 1, lowering)) fails e
      and e.message == "Correction 1 has already been accepted."
    expect ann.send(withdrawing(ann, id)) fails e
      and e.message == "Correction 1 has already been accepted."
    expect ann.send(handing_in(ann, details)) fails e
      and e.message.contains("mark this one as a further amount")
    expect ann.send(handing_in(ann, Details { ..details, is_further: true })).number == 2
  })
}

test "a further amount needs an accepted correction for that employer, member and month"
    with scenarios {
  play(() => {
    ((admin, ann), bo) = (set_up_january(), clerk_of("Bakery", "bo"))
    further = Details { ..missed("M1", "2026-03", 50), is_further: true }
    refusal =
      "Member M1 has no accepted correction for March 2026, so this can't be a further amount."
    expect ann.send(handing_in(ann, further)) fails e and e.message == refusal
    withdrawn = hand_in(ann, "M1", "2026-03", 100)
    ann.send(withdrawing(ann, withdrawn))
    expect ann.send(handing_in(ann, further)) fails e and e.message == refusal
    admin.send(accepting(admin, [hand_in(bo, "M1", "2026-03", 100)]))
    expect ann.send(handing_in(ann, further)) fails e and e.message == refusal
    expect ann.send(importing(ann, [further])) fails e and e.message == refusal

    admin.send(accepting(admin, [hand_in(ann, "M1", "2026-03", 100)]))
    id = ann.send(handing_in(ann, further))
    unmarked = missed("M1", "2026-02", 50)
    still_marked = Edit.of(further, Details { ..unmarked, is_further: true })
    expect ann.send(Server.filing.amend(id.employer_id, id.number, still_marked)) fails e
      and e.message == refusal.replace("March", "February")
    expect ann.send(Server.filing.amend(id.employer_id, id.number, Edit.of(further, unmarked)))
      == unmarked
  })
}

test "an amendment stops the decisions that were made on the old version" with scenarios {
  play(() => {
    (admin, ann) = set_up_plan()
    id = hand_in(ann, "M1", "2027-01", 100)
    decisions = [accepting(admin, [id]), returning(admin, id)]
    other_member = Edit.of(missed("M1", "2027-01", 100), missed("M2", "2027-01", 100))
    _ = ann.send(Server.filing.amend(id.employer_id, 1, other_member))
    for decision in decisions {
      expect admin.send(decision) fails e and e.message.starts_with("Correction 1 has changed")
    }
  })
}

test "an amendment is checked as a new correction is" with scenarios {
  play(() => {
    ann = clerk_of("Mill", "ann")
    (id, _) = (hand_in(ann, "M1", "2027-01", 100), hand_in(ann, "M1", "2027-02", 100))
    for (when, refusal) in [("2027-02", "is still open"), ("2027-03", "hasn't ended")] {
      change = Edit.of(missed("M1", "2027-01", 100), missed("M1", when, 100))
      expect ann.send(Server.filing.amend(id.employer_id, 1, change)) fails e
        and e.message.contains(refusal)
    }
  })
}

test "nobody else can amend or withdraw an employer's correction" with scenarios {
  play(() => {
    ((admin, ann), bo) = (set_up_plan(), clerk_of("Bakery", "bo"))
    id = hand_in(ann, "M1", "2027-01", 100)
    amending = Server.filing.amend(
      id.employer_id,
      1,
      Edit.of(missed("M1", "2027-01", 100), missed("M1", "2027-01", 1)),
    )
    withdrawal = withdrawing(ann, id)
    expect admin.send(amending) fails e and e.kind is :forbidden
    expect admin.send(withdrawal) fails e and e.kind is :forbidden
    expect bo.send(amending) fails e and e.kind is :not_found
    expect bo.send(withdrawal) fails e and e.kind is :not_found
  })
}

test "an amendment that changes nothing adds no history, and doesn't stop an acceptance"
    with scenarios {
  play(() => {
    (admin, ann) = set_up_plan()
    (id, details) = (hand_in(ann, "M1", "2027-01", 100), missed("M1", "2027-01", 100))
    acceptance = accepting(admin, [id])
    _ = ann.send(Server.filing.amend(id.employer_id, 1, Edit.of(details, details)))
    expect case_file(ann, id).history.size == 1
    admin.send(acceptance)
  })
}

test "a correction can't be amended without end, but can always be closed" with scenarios {
  play(() => {
    (admin, ann) = set_up_plan()
    id = hand_in(ann, "M1", "2027-01", 100)
    versions = [missed("M1", "2027-01", 100), missed("M1", "2027-01", 50)]
    amendments = [Edit.of(versions[0], versions[1]), Edit.of(versions[1], versions[0])].map(
      change => Server.filing.amend(id.employer_id, 1, change)
    )
    for i in 0..49 { _ = ann.send(amendments[i % 2]) }
    expect ann.send(amendments[1]) fails e
      and e.message
        == "Correction 1 has been changed too often. Withdraw it, and hand in a new one."

    if each(false, true) {
      admin.send(accepting(admin, [id]))
    } else {
      admin.send(returning(admin, id))
      ann.send(withdrawing(ann, id))
      expect hand_in(ann, "M1", "2027-01", 100).number == 2
    }
  })
}

test "each member is suggested once, by their newest correction that wasn't withdrawn"
    with scenarios {
  play(() => {
    ann = clerk_of("Mill", "ann")
    (_, _) = (hand_in(ann, "M1", "2027-01", 1), hand_in(ann, "m1", "2027-02", 1))
    ann.send(withdrawing(ann, hand_in(ann, "M2", "2027-01", 1)))
    expect ann.send(Server.filing.members()) == [Member { number: "m1", name: "Member m1" }]
  })
}

// ## Through the page

const for_ida: List<Str> = ["M1", "Ida Lund", "December 2026", "100"]

test "a clerk sees an estimate, and hands in once whatever the network does"
    with scenarios, test_tabs {
  play(() => {
    (_, ann) = set_up_plan()
    tab = ann.open_tab("/corrections/new")
    fill_in(tab, for_ida)
    expect tab.texts(css(".bill dd")) == ["$100.00", "$33.34", "$133.34"]
    expect tab.has_text(
      css("aside"),
      "11.1111 units at $9.0000. In March 2027, each costs $12.0000",
    )
    tab.set_network(each(:ok, :lost_reply(1), :repeat(5s)))
    tab.click("Hand in")
    wait(45s)
    expect tab.texts(css("h1")) == ["Ida Lund, December 2026"]
    expect hand_in(ann, "M2", "2027-01", 1).number == 2
  })
}

test "a mistake is explained, and what was typed stays" with scenarios, test_tabs {
  play(() => {
    tab = clerk_of("Mill", "ann").open_tab("/corrections/new")
    fill_in(tab, for_ida)
    tab.type("Member number", "M 1")
    tab.type("Amount left unpaid", "-5")
    tab.click("Hand in")
    expect tab.is_visible("Enter a member number of up to 20 letters, digits or hyphens.")
    expect tab.is_visible("Enter an amount from $0.01 to $1,000,000.")
    expect tab.value("Member's name") == "Ida Lund"
  })
}

test "what a clerk typed for one employer isn't handed in for the one that they're moved to"
    with scenarios, test_tabs {
  play(() => {
    (admin, ann) = (signed_in("admin"), clerk_of("Mill", "ann"))
    tab = ann.open_tab("/corrections/new")
    fill_in(tab, for_ida)
    _ = move_to_bakery(admin)
    wait(20s)
    expect tab.texts(css("h1")) == ["New correction for Mill"]
    tab.click("Hand in")
    expect ann.send(Server.filing.members()).is_empty()
    expect tab.has_text(css("main"), "This was filled in for an employer that you don't work for.")
  })
}

test "a member who has been named before can be picked from a list" with scenarios, test_tabs {
  play(() => {
    ann = clerk_of("Mill", "ann")
    (_, _) = (hand_in(ann, "M17", "2027-01", 1), hand_in(ann, "M2", "2027-01", 1))
    tab = ann.open_tab("/corrections/new")
    tab.type("Member number", "m1")
    expect tab.texts(css("[role=option]")) == ["M17 · Member M17"]
    tab.click("M17 · Member M17")
    expect tab.value("Member number") == "M17" and tab.value("Member's name") == "Member M17"

    tab.type("Member number", "zz")
    expect tab.is_visible("No matches")
    tab.type("Member number", "")
    tab.press("escape")
    expect tab.count(css("[role=option]")) == 0
    tab.click("Member number")
    for key in ["down", "down", "enter"] { tab.press(key) }
    expect tab.value("Member number") == "M2" and tab.value("Member's name") == "Member M2"
  })
}

test "a clerk amends a correction that was returned, and the history has each step"
    with scenarios, test_tabs {
  play(() => {
    (admin, ann) = set_up_plan()
    id = hand_in(ann, "M1", "2027-01", 1000)
    admin.send(returning(admin, id))
    tab = open_correction(ann, id)
    tab.click("Amend")
    tab.type("Amount left unpaid", "10")
    tab.click("Hand in again")
    expect tab.texts(css(".outcome .badge")) == ["Waiting"]
    expect tab.texts(css(".bill dd")) == ["$10.00", "$2.00", "$12.00"]
    expect tab.texts(css(".history p")) == [
      "Handed in: $1,000.00 for Member M1 (M1), January 2027",
      "Returned: Check the amount.",
      "Amended: $10.00 for Member M1 (M1), January 2027",
    ]
    expect case_file(ann, id).history.map(line => line.person) == ["ann", "Administrator", "ann"]
  })
}

test "a withdrawn correction can't be accepted, and its month is free again"
    with scenarios, test_tabs {
  play(() => {
    (admin, ann) = set_up_plan()
    id = hand_in(ann, "M1", "2027-01", 100)
    (acceptance, tab) = (accepting(admin, [id]), open_correction(ann, id))
    tab.click("Withdraw")
    tab.click("Withdraw it")
    expect tab.is_visible("Nothing is owed.") and not tab.is_visible("Amend")
    expect admin.send(acceptance) fails e
      and e.message == "Correction 1 has already been withdrawn."
    expect hand_in(ann, "M1", "2027-01", 90).number == 2
  })
}
