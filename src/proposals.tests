import server/scenarios { TestClient }
import ./account { joined, signed_in }
import ./board { Standing }
import ./helpers {
  ask_to_leave, booked, confirm, new_guide, offer, post, proposed, rider_names, shown, take_back,
  withdraw,
}
import ./main { play }
import ./people { id_of }

with scenarios

data Cast {
  gus: TestClient,
  ann: TestClient,
  bo: TestClient,
  cy: TestClient,
  di: TestClient,
  eve: TestClient,
}

fn cast() -> Cast {
  Cast {
    gus: new_guide("gus"),
    ann: joined("ann"),
    bo: joined("bo"),
    cy: joined("cy"),
    di: joined("di"),
    eve: joined("eve"),
  }
}

fn standings(people: [TestClient], id: Str) -> List<Standing> {
  people.map(person => shown(person, id).standing)
}

test "newcomers replace those who have asked to leave, and only then fill empty windows" {
  play(() => {
    Cast { gus, ann, bo, cy, di, eve } = cast()
    id = booked(gus, [ann, bo], 12_000)
    offer(cy, id, 8_000)
    expect proposed(gus, id) == "cy at 8000" and shown(cy, id).standby?.share == 8_000
    ask_to_leave(bo, id)
    expect proposed(gus, id) == "nobody" and shown(cy, id).standing is :priced_out
    expect shown(cy, id).standby?.entry_share == 12_000
    offer(di, id, 8_000)
    expect proposed(gus, id) == "cy di for bo at 8000"
    expect [ann, bo].map(rider => rider.send(Server.board.outing(id)).would_be_replaced)
      == [false, true]
    offer(eve, id, 6_000)
    expect proposed(gus, id) == "cy di eve for bo at 6000"
    take_back(bo, id)
    expect proposed(gus, id) == "cy di at 6000"
    expect standings([ann, bo, cy, di, eve], id)
      == [:going, :going, :would_join, :would_join, :waiting]
    expect rider_names(gus, id) == ["ann", "bo"] and shown(bo, id).share == 12_000
    expect [ann, cy, signed_in("admin")].all(other => proposed(other, id) == "nobody")
  })
}

test "standby keeps the rules of the line, and of disabling" {
  play(() => {
    Cast { gus, ann, bo, cy, di, .. } = cast()
    (id, admin) = (post(gus, "Lions", places: 2), signed_in("admin"))
    for (person, limit) in [(ann, 12_000), (bo, 12_000), (cy, 11_999)] { offer(person, id, limit) }
    confirm(gus, id)
    offer(di, id, each(12_000, 23_999))
    ask_to_leave(bo, id)
    expect standings([cy, di], id) == [:priced_out, :would_join]
    offer(cy, id, 12_000)
    expect standings([cy, di], id) == [:waiting, :would_join]
    admin.send(Server.people.set_disabled(id_of(admin, "di"), true))
    expect proposed(gus, id) == "cy for bo at 12000" and shown(cy, id).standing is :would_join

    expect offer(ann, id, 13_000) fails e and e.kind is :invalid
    expect withdraw(ann, id) fails e and e.kind is :invalid
    for other in [gus, admin] {
      expect ask_to_leave(other, id) fails e and e.kind is :forbidden
    }

    expect shown(ann, id).standby?.places == 1
  })
}
