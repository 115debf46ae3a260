import tasks
import test_tabs
import server/scenarios { anonymous, set_disk_fault, wait }
import ./people
import ./helpers/companies { ann_at_ten_percent, company }
import ./helpers/scenes { play }
import ./helpers/steps { id_of, open_period, payroll_lines, reply, signed_in }

with scenarios

const headings = "\u{feff}Name,Email,Percent deducted last period,Percent to deduct,Why\r\n"

test "payroll gets each person's final percentage, and later changes leave it alone"
    with test_tabs {
  play(() => {
    admin = company()
    open_period(admin, "Fall", 9)
    reply(signed_in("Bo"), :pause)
    reply(signed_in("Di"), :leave)
    reply(signed_in("Gus"), :contribute(3))
    wait(1h)
    admin.send(Server.people.set_has_left(id_of(admin, "Ed"), true))
    open_period(admin, "Winter", 2)

    link = admin.open_tab("/periods/3").attribute("Download for payroll", "href") else ""
    expect link == "/payroll/3" and admin.get(link).body.starts_with(headings)
    expect payroll_lines(admin, 3) == [
      "Ann,ann@example.com,10,9,Cut to the limit",
      "Bo,bo@example.com,6,0,Chose to pause",
      "Cy,cy@example.com,0,8,Pause ended",
      "Di,di@example.com,12,0,Chose to leave",
      "Ed,ed@example.com,9,9,Carried forward",
      "Gus,gus@example.com,0,3,Chose a percentage",
    ]
  })
}

test "only an administrator gets it, and only once the period has closed" with test_tabs {
  play(() => {
    (admin, ann) = ann_at_ten_percent()
    tab = admin.open_tab("/periods/1")
    expect not tab.is_visible("Download for payroll") and admin.get("/payroll/1").status() == 409
    tab.close()
    wait(1h)
    expect [admin, ann, anonymous()].map(it => it.get("/payroll/1").status()) == [200, 403, 401]
  })
}

test "the file is held back while a last answer is still on its way to the disk" {
  play(() => {
    (admin, ann) = ann_at_ten_percent()
    wait(59m + 58s)
    set_disk_fault(:slow(4s))
    (_, first_try) = tasks.all(
      () => reply(ann, :contribute(3)),
      () => {
        wait(3s)
        admin.get("/payroll/1")
      },
    )

    set_disk_fault(:ok)
    wait(10s)
    expect payroll_lines(admin, 1) == ["Ann,ann@example.com,0,3,Chose a percentage"]
    expect first_try.status() == 409
  })
}
