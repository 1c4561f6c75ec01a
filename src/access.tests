import calls { Edit }
import server/access_test { Customer }
import server/scenarios { TestClient, anonymous, wait }
import server/two_worlds
import ../share/utc
import ./account { joined, signed_in }
import ./board
import ./commands { Details }
import ./helpers {
  acknowledging, add_station, changing_since, choice, details, enter_holding, plan_for,
  mark_down_since, seen_version, ten_minutes_from,
}
import ./slots
import ./main { play }
import ./people { invited }
import ./reservations
import ./room
import ./sample
import ./sending

// This fails if a user can see or change what's another's, or use what's only for staff. It finds
// each export by itself, so whatever is meant to be shared has to be listed here.
test "each route keeps users apart" with scenarios {
  set_time_limit(5m)
  access_test.run(play, set_up_users, [
    :shared("/_calls/account/join"),
    :shared("/_calls/reset/*"),
    :shared("/_calls/board/current"),
    :shared("/_calls/commands/one"),

    // Anyone may tick or ask for any slot, and a refusal names the command that's in the way.
    :shared("/_calls/commands/add"),
    :shared_reply("/_calls/reservations/reserve"),
  ])
}

// The test above lets a `:shared` route send anything. This one plays a scene twice, changing only
// a secret, and fails if any route then sends an outsider something different.
test "only coordinators can tell what someone's email address is" with scenarios {
  set_time_limit(5m)
  two_worlds.run(play, worlds => {
    (admin, (bo, _)) = (signed_in("admin"), invited("bo"))
    _ = worlds.secretly_either(
      owner: admin,
      outsiders: [bo, anonymous()],
      () => admin.post_call(Server.people.invite("Ann", "ann@example.com", :operator)),
      () => admin.post_call(Server.people.invite("Ann", "amy@example.com", :operator)),
    )

    send_forms(admin, bo)
  })
}

test "nothing that another operator is sent depends on a command's notes" with scenarios {
  set_time_limit(5m)
  two_worlds.run(play, worlds => {
    (ann, bo) = (joined("ann"), joined("bo"))
    send_forms(signed_in("admin"), bo)
    typed = details(ann)
    _ = worlds.secretly_either(
      owner: ann,
      outsiders: [bo, anonymous()],
      () => ann.post_call(Server.commands.add(none, Details { ..typed, notes: "Burn early" })),
      () => ann.post_call(Server.commands.add(none, Details { ..typed, notes: "Burn later" })),
    )

    _ = bo.post_call(Server.commands.readable_notes(true))
  })
}

// two_worlds makes up every other call itself, but not one with a time of day or a seen command.
fn send_forms(coordinator: TestClient, outsider: TestClient) {
  use_each_command_route(coordinator, outsider, "Pole")
  typed = details(outsider)
  _ = outsider.post_call(Server.commands.update(1, Edit.of(typed, typed)))
  _ = outsider.post_call(Server.sample.load())
  _ = outsider.post_call(changing_since(coordinator, "North Pole", "09:00"))
  _ = outsider.post_call(Server.slots.add("troll", ten_minutes_from("10:00")))
}

// List what a lower role may use after `except`, so that a route that's added later is refused too.
const only_for_admins = """
  /_calls/people/* except /_calls/people/list /_calls/people/invite /_calls/people/withdraw
  /_calls/people/set_disabled
  """

// This is called for each of two users, on one server. If the test can't make an export work, it
// prints a line to add here, and a release waits for that.
fn set_up_users(name: Str) -> Customer {
  (user, signed_out, admin) = (joined(name), joined("old-{name}"), signed_in("admin"))
  expect signed_out.post("/_calls/sign_out", "").status() == 204
  ((clerk, _), (leaver, leaver_id)) =
    (invited("clerk-{name}", :coordinator), invited("left-{name}", :coordinator))
  use_each_command_route(admin, user, name)
  mark_down_since(admin, "South {name}", "09:00")
  admin.send(changing_since(admin, "South {name}", "08:59"))
  Customer {
    people: [user],
    staff: [copy admin, copy clerk],  // They may see every user's data.
    staff_only: [
      "/_calls/outages/*", "/_calls/people/*", "/_calls/sample/*", "/_calls/slots/*",
      "/_calls/stations/*",
    ],
    refused: [(signed_out, "/_calls/account/me"), (clerk, only_for_admins)],
    leavers: [(leaver, admin.new_call(Server.people.set_disabled(leaver_id, true)))],
  }
}

// These routes only work with a command as it was last seen, which the test can't guess.
fn use_each_command_route(coordinator: TestClient, user: TestClient, name: Str) {
  soon = utc.clock(user.send(Server.board.current()).now + 2m)
  add_station(coordinator, "North {name}", [soon, "10:00", "10:20"])
  add_station(coordinator, "South {name}", ["11:00", "11:20"])
  chosen = choice(user, "North {name} 10:00", "South {name} 11:00")
  imminent = choice(user, "North {name} {soon}", "South {name} 11:00")
  wanted = Details {
    ..details(user),
    in_view: [imminent.main_id, chosen.main_id, chosen.backup_id],
    notes: "Burn for {name}",
  }

  id = user.send(Server.commands.add(none, wanted))
  user.send(Server.reservations.reserve(seen_version(user, id), chosen))
  user.send(Server.reservations.release(seen_version(user, id)))
  coordinator.send(Server.reservations.reserve(seen_version(user, id), chosen))
  user.send(acknowledging(user, id))
  coordinator.send(Server.reservations.release(seen_version(user, id)))
  unwanted = user.send(Server.commands.add(chosen, wanted))
  user.send(Server.commands.withdraw(seen_version(user, unwanted)))

  sent = user.send(Server.commands.add(imminent, wanted))
  wait(2m)
  user.send(Server.sending.mark_sent(seen_version(user, sent), :main))

  spare: List<Text> = ["North {name} 10:20", "South {name} 11:20"]
  enter_holding(user, "North {name} 10:00", "South {name} 11:00", also: spare)
  user.send(Server.room.apply(plan_for(user, id)))
}
