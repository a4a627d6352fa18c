import server/scenarios { becomes_true, checkpoint, last_as_reply, wait }
import ./account { joined }
import ./family { invite, start_reading }
import ./main { play }

test "an invitee is mailed who invited them, and where to go" with scenarios {
  play(() => {
    (tova, since) = (joined("Tova"), checkpoint())
    invite(tova, start_reading(tova), "Eli", :listener)
    expect becomes_true(20s, () => not since.outgoing_calls("MAIL eli@example.com").is_empty())
    mailed = last_as_reply(since.outgoing_calls("MAIL eli@example.com"))
    expect mailed.contains("Tova has invited you to join in as Maya practices")
    expect mailed.contains("https://app.example")
  })
}

test "a tutor can send forty invitations a day" with scenarios {
  play(() => {
    tova = joined("Tova")
    id = start_reading(tova)
    for _ in 0..40 { invite(tova, id, "Eli", :listener) }
    expect invite(tova, start_reading(tova), "Eli", :listener) fails e
      and e.message.contains("Send the rest tomorrow.")
    wait(15h)
    invite(tova, id, "Eli", :listener)
  })
}
