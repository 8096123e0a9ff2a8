import calls { Edit }
import server/access_test { Customer }
import server/scenarios { anonymous }
import server/two_worlds
import ./fixtures { keeping, march }
import ./main { play }
import ./notice
import ./people
import ./team {
  ask_move_and_stay, first_sign_up, id_of, invited, qualify, rename, save_number, signed_in,
  volunteer, Actor,
}

// This fails if a volunteer can see or change what's another's, or use what's only for the
// coordinator. It finds each export by itself, so whatever is meant to be shared is listed here.
test "each route keeps users apart" with scenarios {
  set_time_limit(5m)
  access_test.run(play, set_up_users, [
    :shared("/_calls/account/join"),
    :shared("/_calls/reset/*"),
    :shared("/_calls/roster/*"),
    :shared("/_calls/fortnight/*"),
  ])
}

// The users above are qualified, so they can't join a mentor, and these can't keep locks. So each
// test reports that some kind of place was never taken.
test "each route keeps trainees apart" with scenarios {
  set_time_limit(5m)
  access_test.run(play, set_up_trainee, [
    :shared("/_calls/account/join"),
    :shared("/_calls/reset/*"),
    :shared("/_calls/roster/*"),
    :shared("/_calls/fortnight/*"),
    :shared_input("/_calls/places/sign_up", "trainee"),  // Any trainee may join any mentor.
    :untested("/_calls/people/*"),                       // The test above has the rest.
    :untested("/_calls/qualifying/*"),
    :untested("/_calls/sample/*"),
    :untested("/_calls/notice/*"),
    :untested("/_calls/staying/*"),
    :untested("/_calls/asking/*"),
  ])
}

// The tests above let a `:shared` route send anything. This one plays a scene twice, changing only
// a secret, and fails if any route then sends an outsider something different.
test "only the coordinator can tell what a volunteer's email address is" with scenarios {
  set_time_limit(5m)
  two_worlds.run(play, worlds => {
    (admin, bo) = (signed_in("admin"), invited("bo"))
    _ = worlds.secretly_either(
      owner: admin,
      outsiders: [copy bo.client, anonymous()],
      () => admin.post_call(Server.people.invite("Ann", "ann@example.com", :volunteer)),
      () => admin.post_call(Server.people.invite("Ann", "amy@example.com", :volunteer)),
    )
    save_number(bo, "111111")
    rename(bo, "Bo")
    bo.client.send(first_sign_up(:waiting))
    ask_move_and_stay(bo, "spare", 10)
  })
}

// This is called for each of two users, on one server. If the test can't make an export work, it
// prints a line to add here, and a release waits for that.
fn set_up_users(name: Str) -> Customer {
  (user, signed_out, admin) = (invited(name), invited("old-{name}").client, signed_in("admin"))
  expect signed_out.post("/_calls/sign_out", "").status() == 204
  leaver = invited("left-{name}", :coordinator)
  save_number(user, "07700 90000{name.size}")
  rename(user, "{name} Jones")
  user.client.send(first_sign_up(:waiting))
  leaver.client.send(user.withdrawal())
  user.client.send(first_sign_up(:waiting))
  work_a_day(user, name)
  leaver.client.send(first_sign_up(:waiting))
  admin.send(Server.people.invite("Mistake", "mistake-{name}@example.com", :volunteer))
  admin.send(Server.people.withdraw(id_of(admin, "mistake-{name}")))
  Customer {
    people: [user.client],
    staff: [copy admin],  // They may see every user's data.
    staff_only: ["/_calls/people/*", "/_calls/qualifying/*", "/_calls/sample/*"],
    refused: [(signed_out, "/_calls/account/me")],
    leavers: [(leaver.client, admin.new_call(Server.people.set_disabled(leaver.id, true)))],
  }
}

// These calls need qualifications, so the test can't find them by itself. The two users' names
// differ in length, which gives each days of their own.
fn work_a_day(user: Actor, name: Str) {
  day = name.size + 2
  qualify(user, :lead)
  user.sign_up(keeping(1, 2), day)
  user.sign_up(:lead, day)
  _ = user.client.send(Server.notice.write(march(day), Edit.of("", "Meet at the café.")))
  ask_move_and_stay(user, "spare-{name}", day + 2)
}

// The trainee withdraws at the end, so that the test can send the same sign-up again.
fn set_up_trainee(name: Str) -> Customer {
  (mentor, trainee) = (volunteer("mentor-{name}", [:mentor]), volunteer(name, []))
  save_number(trainee, "07700 90000{name.size}")
  rename(trainee, "{name} Jones")
  mentor.sign_up(keeping(3, 5))
  trainee.sign_up(:trainee(mentor.id))
  trainee.client.send(trainee.withdrawal())
  Customer { people: [trainee.client] }
}
