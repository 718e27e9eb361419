import server/access_test { Customer }
import server/scenarios { anonymous }
import server/two_worlds
import ../share/entries { MemberNumber }
import ./account { signed_in }
import ./helpers { hand_in }
import ./main { play }
import ./people { Invitation, invited }
import ./employers

// This finds each export by itself. It fails if one lets an employer's clerk see or change what's
// another employer's, or do what's only for administrators.
test "each route keeps employers apart" with scenarios {
  set_time_limit(5m)
  access_test.run(play, set_up_employer, [
    :shared("/_calls/account/join"),
    :shared("/_calls/reset/*"),
    :shared("/_calls/prices/list"),
  ])
}

// The test above lets a `:shared` route send anything. This one plays a scene twice, changing only
// a secret, and fails if any route then sends an outsider something different.
test "only an administrator can tell what someone's email address is" with scenarios {
  set_time_limit(5m)
  two_worlds.run(play, worlds => {
    (admin, (bo, _)) = (signed_in("admin"), invited("bo"))
    _ = worlds.secretly_either(
      owner: admin,
      outsiders: [bo, anonymous()],
      () => admin.post_call(Server.people.invite(Invitation {
        name: "Ann",
        email: "ann@example.com",
        position: :unassigned,
      })),
      () => admin.post_call(Server.people.invite(Invitation {
        name: "Ann",
        email: "amy@example.com",
        position: :unassigned,
      })),
    )
  })
}

// This is called for each of two employers, on one server.
fn set_up_employer(name: Str) -> Customer {
  admin = signed_in("admin")
  position = people.Position.clerk(admin.send(Server.employers.add(name)))
  ((clerk, _), (signed_out, _)) = (invited(name, position), invited("old-{name}", position))
  (leaver, leaver_id) = invited("left-{name}", position)
  expect signed_out.post("/_calls/sign_out", "").status() == 204
  _ = hand_in(clerk, MemberNumber.of(name) else panic("the names are plain words"), "2027-01", 100)
  Customer {
    people: [clerk],
    staff: [copy admin],
    staff_only: [
      "/_calls/employers/add",
      "/_calls/employers/rename",
      "/_calls/people/*",
      "/_calls/prices/add",
      "/_calls/prices/add_batch",
      "/_calls/prices/change",
      "/_calls/review/*",
    ],
    refused: [(signed_out, "/_calls/account/me")],
    leavers: [(leaver, admin.new_call(Server.people.set_disabled(leaver_id, true)))],
  }
}
