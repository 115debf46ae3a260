import test_tabs { open_tab }
import server/scenarios { anonymous, checkpoint, wait }
import ./account
import ./helpers/scenes { play, scene_time }
import ./helpers/screens { sign_in_by_form }
import ./helpers/sent_mail { mailed, mailed_code }
import ./helpers/steps { invited }

test "a mailed link replaces a forgotten password, and works once" with scenarios, test_tabs {
  play(() => {
    (old_session, tab, since) = (invited("ann").0, open_tab("/"), checkpoint())
    tab.click("Forgot your password?")
    tab.type("Email", "ann@example.com")
    tab.click("Send a link")
    code = mailed_code("ann", since)

    tab.visit("/reset#{code}")
    tab.type("Password", "another-password")
    tab.click("Set password")
    tab.click("Sign in with it")
    sign_in_by_form(tab, "ann", "another-password")
    expect tab.is_visible("Sign out")
    expect old_session.send(Server.account.me()) fails e and e.kind is :signed_out
    expect anonymous().send(Server.reset.set_password(code, "a-third-password")) fails _
  })
}

test "one network address can ask for 600 links in an hour, and no more" with scenarios {
  play(() => {
    for i in 0..600 {
      anonymous().send(Server.reset.send_link("person{i}@example.com"))
    }

    expect anonymous().send(Server.reset.send_link("ann@example.com")) fails e
      and e.message.starts_with("There have been too many attempts.")
  })
}

test "two requests that are a minute apart give one mail" with scenarios {
  play(() => {
    _ = invited("Ann")
    since = checkpoint()
    for _ in 0..2 {
      anonymous().send(Server.reset.send_link("ann@example.com"))
      wait(1m)
    }

    expect mailed(since) == ["ann"]
  })
}

// Any step that's limited by network address could shut an office out, so this takes them all.
test "a whole office can reset its passwords and sign in, all within the hour" with scenarios {
  set_time_limit(2m)
  play(() => {
    names = List.filled_by(90, i => "person{i}")
    for name in names { _ = invited(name) }
    wait(1h)
    (since, began_at) = (checkpoint(), scene_time())
    for name in names {
      anonymous().send(Server.reset.send_link("{name}@example.com"))
    }

    for name in names {
      anonymous().send(Server.reset.set_password(mailed_code(name, since), "another-password"))
      anonymous().send(Server.account.sign_in("{name}@example.com", "another-password"))
    }

    expect scene_time() < began_at + 1h
  })
}
