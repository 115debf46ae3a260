import calls { Edit }
import server/scenarios { PeerResponse, anonymous, checkpoint, close, kill, set_peer, start, wait }
import ./people
import ./reminders
import ./reset
import ./helpers/scenes { play }
import ./helpers/sent_mail { become_relay, mail_log, mailed, relay_says }
import ./helpers/steps { accept, id_of, import_roster, open_period, payroll_lines, signed_in }

with scenarios

const no_mail = "This site can't send email yet."

test "without SITE_URL, whatever needs mail is refused, and the plan still runs" {
  play(() => {
    admin = signed_in("admin")
    import_roster(admin, "Name,Email,Percent\nEd,ed@example.com,8\nAnn,ann@example.com,10")
    _ = accept("Ann")
    wait(10s)
    kill()
    since = checkpoint()
    start(["SITE_URL="])  // A setting that's empty isn't set.

    ed_id = id_of(admin, "Ed")
    correction: Edit<Text> = Edit.of("ed@example.com", "eddie@example.com")
    refusals = [
      admin.post_call(Server.people.invite("Bo", "bo@example.com", :employee)),
      admin.post_call(Server.people.invite_again(ed_id)),
      admin.post_call(Server.people.correct_address(ed_id, correction)),
      anonymous().post_call(Server.reset.send_link("ann@example.com")),
    ]
    for refusal in refusals { expect refusal.status() == 403 and refusal.contains(no_mail) }

    expect import_roster(admin, "Name,Email\nBo,bo@example.com") fails e and e.message == no_mail
    import_roster(admin, "Name,Email,Percent\nAnn,ann@example.com,12")
    open_period(admin, "Spring", 6)
    expect admin.send(Server.reminders.send(1, [ed_id])) fails e and e.message == no_mail
    wait(61m)
    expect payroll_lines(admin, 1)
      == ["Ann,ann@example.com,12,6,Cut to the limit", "Ed,ed@example.com,8,6,Cut to the limit"]
    expect mailed(since).is_empty()
  })
}

// ## Invitations that the relay refuses

test "one whose address is refused is given up, and other trouble is waited out for three days" {
  play(() => {
    (trouble, lasts, is_sent) = each<(PeerResponse, Duration, Bool)>(
      (:status(550), 1m, false),
      (:status(554), 71h, true),
      (:status(554), 74h, false),
      (:down, 71h, true),
      (:down, 74h, false),
    )
    set_peer("smtp", trouble)
    signed_in("admin").send(Server.people.invite("Bo", "bo@example.com", :employee))
    wait(lasts)
    set_peer("smtp", :ok)
    expect mail_log(checkpoint(), after: 61m) == if is_sent { ["bo invitation"] } else { [] }
  })
}

test "one that's refused at its end is sent again in five minutes, unless the message is bad" {
  play(() => {
    (refusal, is_sent_again) = each(("550 no", true), ("552 too large", false))
    admin = signed_in("admin")
    become_relay()
    admin.send(Server.people.invite("Bo", "bo@example.com", :employee))
    whole_mail = relay_says(["220 hello", "250 ok", "250 ok", "250 ok", "354 go on"])
    expect whole_mail.ends_with("\r\n.\r\n")
    _ = relay_says([refusal])
    close("relay")

    wait(3m)
    expect relay_says(["220 hello"]).is_empty()  // This waits for a minute.
    wait(1m)
    expect relay_says(["220 hello"]).starts_with("EHLO") == is_sent_again
  })
}
