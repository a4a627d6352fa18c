import test_tabs { css }
import server/scenarios { becomes_true, wait }
import ./account { joined }
import ./family { Family, gather, id_of, invite, start_reading }
import ./invitations
import ./main { play }
import ./reports

test "an invited relative says whether they know the melody, and joins" with scenarios, test_tabs {
  play(() => {
    tova = joined("Tova")
    tutor = tova.open_tab("/readings/{start_reading(tova)}/people")
    expect tutor.texts(css("form button.primary")) == ["Invite"]
    tutor.type("Their email", "Ben@example.com")
    tutor.click("Invite")
    expect tutor.is_visible("Invited as a listener")

    ben = joined("Ben").open_tab("/")
    expect ben.is_visible("Tova invites you to hear Maya practice Noach")
    ben.click("Accept")
    expect not ben.is_visible("You're listening")
    (answer, ear) = each(
      ("Yes, I know the trope", "pronunciation and melody"),
      ("No, I'll mark pronunciation only", "pronunciation only"),
    )
    ben.click(answer)
    ben.click("Accept")
    expect ben.is_visible("You're listening")
    wait(2s)
    expect tutor.texts(css(".people small"))
      == ["Tutor, pronunciation and melody · tova@example.com", "Listener, {ear} · ben@example.com"]
  })
}

test "a student accepts or declines, and isn't asked about melody" with scenarios, test_tabs {
  play(() => {
    tova = joined("Tova")
    id = start_reading(tova)
    invite(tova, id, "Maya", :student)
    (maya, answer) = (joined("Maya").open_tab("/"), each("Accept", "Decline"))
    maya.click(answer)
    expect maya.is_visible("You're chanting") == (answer == "Accept")
    expect tova.send(Server.people.list(id)).invited.is_empty()
  })
}

test "a listener who comes back as the student isn't taken to have given up melody"
    with scenarios, test_tabs {
  play(() => {
    tova = joined("Tova")
    id = start_reading(tova)
    maya = family.bring_in(tova, id, "Maya", :listener)
    family.report(maya, id, family.heard("1", sung: "a1"))
    maya.send(Server.people.leave(id))
    invite(tova, id, "Maya", :student)
    maya.open_tab("/").click("Accept")
    expect maya.send(Server.reports.list(id))[0].melody_slips == 1
  })
}

test "someone who is removed, or who leaves, loses the reading at once" with scenarios, test_tabs {
  play(() => {
    Family { id, tova, ruth, ben, .. } = gather()
    (tutor, ruths) = (tova.open_tab("/readings/{id}/people"), ruth.open_tab("/readings/{id}"))
    tutor.click("Remove Ruth")
    tutor.click("Remove")
    expect becomes_true(5s, () => ruths.has_text(css("main"), "you aren't part of it"))

    bens = ben.open_tab("/readings/{id}/settings")
    bens.click("Leave this reading")
    bens.click("Leave")
    expect bens.address() == "/" and bens.count(css(".reading-card")) == 0
    expect becomes_true(5s, () => tutor.texts(css(".people strong")) == ["Tova", "Maya"])
  })
}

test "only the tutor invites, withdraws and removes, and she can't leave" with scenarios {
  play(() => {
    Family { id, tova, maya, ruth, .. } = gather()
    invite(tova, id, "Eli", :listener)
    only_tutor = "Only the tutor can do that."
    for other in [maya, copy ruth] {
      expect invite(other, id, "Mal", :listener) fails e and e.message == only_tutor
      expect other.send(Server.invitations.withdraw(id, "eli@example.com")) fails e
        and e.message == only_tutor
      expect other.send(Server.people.remove(id, id_of(tova, id, "Ben"))) fails e
        and e.message == only_tutor
    }

    expect ruth.send(Server.people.list(id)) fails e and e.kind is :forbidden
    expect tova.send(Server.people.leave(id)) fails e and e.message.contains("can't leave")
  })
}
