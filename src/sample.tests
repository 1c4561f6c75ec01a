import server/scenarios
import ./account { joined, signed_in }
import ./helpers { reserved_slots }
import ./main { play }

test "a coordinator loads the sample, once" with scenarios {
  play(() => {
    admin = signed_in("admin")
    expect joined("ann").send(Server.sample.load()) fails e and e.kind is :forbidden
    admin.send(Server.sample.load())
    expect admin.send(Server.sample.load()) fails e and e.kind is :invalid
    expect reserved_slots(admin) == [
      "#1 Svalbard 09:25, Awarua 10:25",
      "#2 Troll 09:45, Awarua 10:25",
      "#3 Svalbard 11:05, Punta Arenas 12:25",
      "#4 Inuvik 11:45, Punta Arenas 12:25",
      "#5 Svalbard 12:45, Awarua 13:45",
    ]
  })
}
