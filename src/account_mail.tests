import calls { Edit }
import server/scenarios { anonymous, checkpoint, kill, start, wait }
import ./people
import ./reminders
import ./reset
import ./helpers/scenes { play }
import ./helpers/sent_mail { mailed }
import ./helpers/steps { accept, id_of, import_roster, open_period, payroll_lines, signed_in }

with scenarios

const no_mail = "This site can't send email yet."

test "without SITE_URL, whatever needs mail is refused, and the plan still runs" {
  play(() => {
    admin = signed_in("admin")
    import_roster(admin, "Name,Email,Percent\nEd,ed@example.com,8\nAnn,ann@example.com,10")
    _ = accept("Ann")
    wait(10s)
    kill()
    since = checkpoint()
    start(["SITE_URL="])  // A setting that's empty isn't set.

    ed_id = id_of(admin, "Ed")
    correction: Edit<Text> = Edit.of("ed@example.com", "eddie@example.com")
    refusals = [
      admin.post_call(Server.people.invite("Bo", "bo@example.com", :employee)),
      admin.post_call(Server.people.invite_again(ed_id)),
      admin.post_call(Server.people.correct_address(ed_id, correction)),
      anonymous().post_call(Server.reset.send_link("ann@example.com")),
    ]
    for refusal in refusals { expect refusal.status() == 403 and refusal.contains(no_mail) }

    expect import_roster(admin, "Name,Email\nBo,bo@example.com") fails e and e.message == no_mail
    import_roster(admin, "Name,Email,Percent\nAnn,ann@example.com,12")
    open_period(admin, "Spring", 6)
    expect admin.send(Server.reminders.send(1, [ed_id])) fails e and e.message == no_mail
    wait(61m)
    expect payroll_lines(admin, 1)
      == ["Ann,ann@example.com,12,6,Cut to the limit", "Ed,ed@example.com,8,6,Cut to the limit"]
    expect mailed(since).is_empty()
  })
}
