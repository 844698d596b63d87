import calls { Edit, Seen }
import test_tabs
import server/access_test { Customer }
import server/scenarios { TestClient, anonymous, checkpoint, wait }
import server/two_worlds
import ../share/reservation { Need, reserve }
import ../share/slot { hours }
import ./account { joined, mailed_code, signed_in }
import ./bookings { Details }
import ./clearing
import ./helpers { cancellation, keeper_of_sample, one_day, seen_weeks, square }
import ./later_weeks
import ./main { play }
import ./people { id_of, invited }
import ./confirming
import ./offers
import ./floor
import ./reset

// This fails if a leader can see or change what's another's, or use what's only for keepers. It
// finds each export by itself. What's listed is the calendar, which everyone shares.
// It notes that it hasn't tried reading notices, or someone who has left. The tests below do.
test "each route keeps users apart" with scenarios {
  set_time_limit(5m)
  access_test.run(in_sample_hall, set_up_users, [
    :shared("/_calls/account/join"),
    :shared("/_calls/reset/*"),
    :shared("/_calls/floor/current"),
    :shared("/_calls/hall/settings"),
    :shared("/_calls/calendar/week"),
    :shared("/_calls/bookings/show"),
    :shared("/_calls/offers/find"),
    :shared("/_calls/confirming/check"),
    :shared_input("POST /_calls/bookings/book", "rooms"),  // Any leader may book any section.
    :shared_input("POST /_calls/later_weeks/move", "rooms"),
    :shared_input("POST /_calls/bookings/describe", "title"),  // These are free text, and not ids.
    :shared_input("POST /_calls/bookings/describe", "note"),
    :shared_input("POST /_calls/later_weeks/describe", "title"),
    :shared_input("POST /_calls/later_weeks/describe", "note"),
  ])
}

// The test above lets a `:shared` route send anything. These play a scene twice, changing only a
// secret, and fail if any route then sends an outsider something different.
test "only keepers can tell what a member's email address is" with scenarios {
  set_time_limit(5m)
  two_worlds.run(play, worlds => {
    (admin, (bo, _)) = (keeper_of_sample(), invited("bo"))
    _ = worlds.secretly_either(
      owner: admin,
      outsiders: [bo, anonymous()],
      () => admin.post_call(Server.people.invite("Ann", "ann@example.com", :leader)),
      () => admin.post_call(Server.people.invite("Ann", "amy@example.com", :leader)),
    )
    pry(bo)
  })
}

test "another leader can't tell whether a booking has a note" with scenarios {
  set_time_limit(5m)
  two_worlds.run(play, worlds => {
    (_, ann, bo) = (keeper_of_sample(), joined("ann"), joined("bo"))
    (plain, noted) = (Details { title: "Band" }, Details { title: "Band", note: "Ring 555 0100" })
    id = ann.send(helpers.booking("Band", reserve("west")))[0]
    _ = worlds.secretly(
      owner: ann,
      outsiders: [copy bo, anonymous()],
      () => ann.post_call(Server.bookings.describe(id, Edit.of(plain, noted))),
    )
    _ = bo.post_call(Server.bookings.describe(id, Edit.of(noted, plain)))
    pry(bo)
  })
}

test "another leader can't tell why a keeper canceled a booking" with scenarios {
  set_time_limit(5m)
  two_worlds.run(play, worlds => {
    (keeper, ann, bo) = (keeper_of_sample(), joined("ann"), joined("bo"))
    id = ann.send(helpers.booking("Band", reserve("west")))[0]
    _ = worlds.secretly_either(
      owner: ann,
      outsiders: [copy bo, anonymous()],
      () => keeper.post_call(cancellation(keeper, id, "Unpaid")),
      () => keeper.post_call(cancellation(keeper, id, "Flooded")),
    )
    pry(bo)
  })
}

test "a keeper who is demoted or disabled is sent no more notes, even on an open screen"
    with scenarios, test_tabs {
  play(() => {
    (admin, (kim, kim_id), ann) = (keeper_of_sample(), invited("kim", :keeper), joined("ann"))
    _ = ann.send(helpers.booking("Band", reserve("west"), note: "Early note"))
    office = kim.open_tab("/bookings")
    expect office.is_visible("Early note")

    if each(true, false) {
      admin.send(Server.people.set_role(kim_id, :leader))
    } else {
      admin.send(Server.people.set_disabled(kim_id, true))
    }

    id = ann.send(helpers.booking("Tea", reserve("east"), note: "Late note"))[0]
    wait(5s)
    expect not office.screen().contains("Late note")
    expect not kim.post_call(Server.bookings.show(id)).contains("Late note")
  })
}

// Makes calls that two_worlds can't make up for an outsider.
fn pry(outsider: TestClient) {
  use_the_hall(outsider, "east")
  _ = outsider.post_call(Server.floor.add_section(square("Den", 5, 1)))
  (_, since) = (joined("cy"), checkpoint())
  outsider.send(Server.reset.send_link("cy@example.com"))
  outsider.send(Server.reset.set_password(mailed_code("cy", since), "another-password"))
  cy_id = id_of(signed_in("admin"), "cy")
  _ = outsider.post_call(Server.clearing.begin(cy_id, Seen.of(0), "Gone"))
  _ = outsider.post_call(Server.clearing.carry_on(cy_id))
}

fn in_sample_hall(scene: fn()) {
  play(() => {
    _ = keeper_of_sample()
    scene()
  })
}

// Makes each of a leader's calls once, since these tests can't make up arguments that would work.
fn use_the_hall(leader: TestClient, section: Str) {
  need = Need { slot: hours(10, 12), people: 10, noise: :quiet }
  _ = leader.send(Server.offers.find(one_day(need)))
  _ = leader.send(Server.confirming.check(one_day(need), [section], [none]))
  (first, second) =
    (Details { title: "Club" }, Details { title: "Club", note: "Chairs in {section}" })
  [id, next_week] = leader.send(helpers.booking("Club", reserve(section), weeks: 2)) else never
  leader.send(cancellation(leader, next_week))
  _ = leader.send(Server.bookings.describe(id, Edit.of(first, second)))
  _ = leader.send(Server.later_weeks.describe(id, seen_weeks(leader, id), Edit.of(second, second)))
  leader.send(Server.bookings.move(id, Seen.of(reserve(section)), reserve(section, people: 9)))
  leader.send(Server.later_weeks.move(id, seen_weeks(leader, id), need, [[section]]))
  under_way = reserve(section, slot: hours(9, 10, day: 1))
  talk_id = leader.send(helpers.booking("Talk", under_way))[0]
  _ = leader.send(Server.bookings.stay_longer(talk_id, Seen.of(under_way)))
}

// This names what a keeper may use, so that a route that's added later has to be refused them too.
const only_for_admins = """
  /_calls/people/* except /_calls/people/list /_calls/people/invite /_calls/people/withdraw
  /_calls/people/set_disabled
  """

// This is called for each of two leaders, on one server.
fn set_up_users(name: Str) -> Customer {
  (user, signed_out, admin) = (joined(name), joined("old-{name}"), signed_in("admin"))
  expect signed_out.post("/_calls/sign_out", "").status() == 204
  ((clerk, _), (leaver, leaver_id)) =
    (invited("clerk-{name}", :keeper), invited("left-{name}", :keeper))
  is_first = name == access_test.names[0]
  party = reserve("garden studio", :loud, if is_first { hours(14, 15) } else { hours(16, 17) })
  _ = user.send(helpers.booking("Party", party))
  use_the_hall(user, if is_first { "west" } else { "east" })
  Customer {
    people: [user],
    staff: [copy admin, copy clerk],  // They may see every user's data.
    staff_only: [
      "/_calls/people/*",
      "/_calls/clearing/*",
      "/_calls/hall/change_settings",
      "/_calls/hall/time_zones",
      "/_calls/sample/*",
      "/_calls/floor/* except /_calls/floor/current",
    ],
    refused: [(signed_out, "/_calls/account/my_name"), (clerk, only_for_admins)],
    leavers: [(leaver, admin.new_call(Server.people.set_disabled(leaver_id, true)))],
  }
}
