import tasks
import server/scenarios { anonymous }
import ./account { joined, signed_in }
import ./helpers { missed }
import ./main { play }
import ./people { clerk_of }

test "only a clerk with an employer can hand in a correction" with scenarios {
  play(() => {
    handing_in = Server.filing.hand_in(missed("M1", "2027-02", 100))
    expect anonymous().send(handing_in) fails e and e.kind is :signed_out
    expect joined("cy").send(handing_in) fails e and e.kind is :forbidden
    expect signed_in("admin").send(handing_in) fails e and e.kind is :forbidden
    expect clerk_of("Mill", "ann").send(handing_in).number == 1
    expect clerk_of("Bakery", "bo").send(handing_in).number == 1
  })
}

test "a correction is for a month that has ended" with scenarios {
  play(() => {
    ann = clerk_of("Mill", "ann")
    for when in ["2027-03", "2028-01", "9999-12"] {
      expect ann.send(Server.filing.hand_in(missed("M1", when, 100))) fails e
        and e.message.ends_with("hasn't ended yet.")
    }
  })
}

test "a member has one open correction for a month, however their number is typed" with scenarios {
  play(() => {
    ann = clerk_of("Mill", "ann")
    _ = ann.send(Server.filing.hand_in(missed("M1", "2027-01", 100)))
    expect ann.send(Server.filing.hand_in(missed("m1", "2027-01", 5))) fails e
      and e.message.starts_with("Correction 1 for member M1 and January 2027 is still open.")
    expect ann.send(Server.filing.hand_in(missed("M1", "2027-02", 5))).number == 2
    expect ann.send(Server.filing.hand_in(missed("M2", "2027-01", 5))).number == 3
  })
}

test "of several copies that are handed in at once, one is saved" with scenarios {
  play(() => {
    (ann, handing_in) = (clerk_of("Mill", "ann"), Server.filing.hand_in(missed("M1", "2027-01", 9)))
    replies = simulate(only: [], () => tasks.map_index(3, _ => ann.post_call(handing_in)))
    expect replies.count(reply => reply.status() == 200) == 1
    expect replies.count(reply => reply.contains("is still open")) == 2
  })
}
