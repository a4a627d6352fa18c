import tasks
import server/scenarios
import ./account { joined }
import ./family { Family, address_of, gather, invite, start_reading }
import ./main { play }
import ./readings
import ./people

test "an invitation works once, for its own address, and gives no access until then"
    with scenarios {
  play(() => {
    (tova, eli, mal) = (joined("Tova"), joined("Eli"), joined("Mal"))
    id = start_reading(tova)
    invite(tova, id, "ELI", :listener)
    accepting = Server.invitations.accept(Seen.of(eli.send(Server.invitations.mine())[0]), true)
    expect eli.send(Server.readings.one(id)) fails e and e.kind is :not_found
    expect mal.send(accepting) fails e and e.kind is :not_found

    eli.send(accepting)
    expect eli.send(Server.readings.one(id)).allowed == [:open, :report, :leave]
    expect tova.send(Server.invitations.withdraw(id, "eli@example.com")) fails e
      and e.message.contains("If they've joined")
    eli.send(Server.people.leave(id))
    expect eli.send(accepting) fails e and e.message.contains("already answered")
  })
}

test "an invitee can't choose another role, or accept once it's withdrawn" with scenarios {
  play(() => {
    (tova, eli) = (joined("Tova"), joined("Eli"))
    id = start_reading(tova)
    invite(tova, id, "Eli", :listener)
    real = copy eli.send(Server.invitations.mine())[0]
    forged = Invitation { ..real, seat: :student }
    expect eli.send(Server.invitations.accept(Seen.of(forged), true)) fails e
      and e.code == "changed_elsewhere"
    tova.send(Server.invitations.withdraw(id, "eli@example.com"))
    expect eli.send(Server.invitations.accept(Seen.of(real), true)) fails e and e.kind is :not_found
  })
}

test "nobody is invited twice over, or as a second student" with scenarios {
  play(() => {
    Family { id, tova, .. } = gather()
    for name in ["Tova", "Ruth"] {
      expect invite(tova, id, name, :listener) fails e and e.message.contains("already part")
    }

    expect invite(tova, id, "Noa", :student) fails e
      and e.message.contains("already has its student")
  })
}

test "of two students who are invited at once, one is refused" with scenarios {
  play(() => {
    tova = joined("Tova")
    id = start_reading(tova)
    replies = tasks.map_index(
      2,
      i => tova.post_call(Server.invitations.send(id, address_of("student{i}"), :student)),
    )
    expect replies.count(reply => reply.contains("already has its student")) == 1
    expect tova.send(Server.people.list(id)).invited.size == 1
  })
}
