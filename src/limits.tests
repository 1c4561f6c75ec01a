// Everyone is sent every unsent command, so nobody may enter them without end.
import server/scenarios
import ./account { joined }
import ./commands
import ./helpers { details, enter, network, seen_version, standings }
import ./main { play }

test "one operator can have 500 unsent commands and no more, which holds up nobody else"
    with scenarios {
  set_time_limit(2m)
  play(() => {
    (cora, ann) = (network(), joined("ann"))
    adding = Server.commands.add(none, details(ann))
    for _ in 0..500 { _ = ann.send(adding) }
    expect ann.send(adding) fails e and e.message.contains("You have 500 commands")

    _ = enter(cora, "Kiruna 10:00", "Svalbard 12:00")
    cora.send(Server.commands.withdraw(seen_version(cora, 1)))
    _ = enter(ann, "Troll 10:30", "Svalbard 12:00")
    expect standings(ann).size == 501
  })
}
