import server/access_test { Customer }
import server/scenarios { anonymous }
import server/two_worlds
import ./account { joined, signed_in }
import ./main { play }
import ./people { invited }

// This finds each export by itself, and fails if a visitor, someone who has left or the wrong role
// can use one. The whole team works on one register, so its routes are listed as shared.
test "each route keeps users apart" with scenarios {
  set_time_limit(5m)
  access_test.run(play, set_up_users, [
    :shared("/_calls/reset/*"),
    :shared("/_calls/activity/*"),
    :shared("/_calls/contacts/*"),
    :shared("/_calls/directory/*"),
    :shared("/_calls/queue/*"),
    :shared("/_calls/requests/*"),
    :shared("/_calls/callbacks/*"),
    :shared("/_calls/decisions/*"),
    :shared("/_calls/review/*"),
    :shared("/_calls/suppliers/*"),
    :shared("/hold-list.csv"),
  ])
}

// This plays a scene twice, changing only a secret, and fails if any route then sends an outsider
// something different.
test "only an admin can tell what a member's email address is" with scenarios {
  set_time_limit(5m)
  two_worlds.run(play, worlds => {
    (admin, (bo, _)) = (signed_in("admin"), invited("bo"))
    _ = worlds.secretly_either(
      owner: admin,
      outsiders: [bo, anonymous()],
      () => admin.post_call(Server.people.invite("Ann", "ann@example.com", :clerk)),
      () => admin.post_call(Server.people.invite("Ann", "amy@example.com", :clerk)),
    )
  })
}

// This is called for each of two users, on one server. If the test can't make an export work, it
// prints a line to add here, and a release waits for that.
fn set_up_users(name: Str) -> Customer {
  (user, signed_out, admin) = (joined(name), joined("old-{name}"), signed_in("admin"))
  expect signed_out.post("/_calls/sign_out", "").status() == 204
  (leaver, leaver_id) = invited("left-{name}")
  Customer {
    people: [user],
    staff: [copy admin],
    staff_only: ["/_calls/people/*"],
    refused: [(signed_out, "/_calls/account/me")],
    leavers: [(leaver, admin.new_call(Server.people.set_disabled(leaver_id, true)))],
  }
}
