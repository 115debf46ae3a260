import calls { Edit }
import tasks
import test_tabs
import server/scenarios { anonymous, set_disk_fault, wait }
import ./people
import ./helpers/companies { ann_at_ten_percent, company }
import ./helpers/scenes { play }
import ./helpers/steps { id_of, import_roster, open_period, payroll_lines, reply, signed_in }

with scenarios

const headings = "\u{feff}Name,Email,Percent deducted last period,Percent to deduct,Why\r\n"

test "payroll gets each person's final percentage, and later changes leave it alone"
    with test_tabs {
  play(() => {
    admin = company()
    open_period(admin, "Fall", 9)
    reply(signed_in("Bo"), :pause)
    reply(signed_in("Di"), :leave)
    reply(signed_in("Gus"), :contribute(3))
    wait(1h)
    admin.send(Server.people.set_has_left(id_of(admin, "Ed"), true))
    open_period(admin, "Winter", 2)

    link = admin.open_tab("/periods/3").attribute("Download for payroll", "href") else ""
    expect link == "/payroll/3" and admin.get(link).body.starts_with(headings)
    expect payroll_lines(admin, 3) == [
      "Ann,ann@example.com,10,9,Cut to the limit",
      "Bo,bo@example.com,6,0,Chose to pause",
      "Cy,cy@example.com,0,8,Pause ended",
      "Di,di@example.com,12,0,Chose to leave",
      "Ed,ed@example.com,9,9,Carried forward",
      "Gus,gus@example.com,0,3,Chose a percentage",
    ]
  })
}

test "only an administrator gets it, and only once the period has closed" with test_tabs {
  play(() => {
    (admin, ann) = ann_at_ten_percent()
    tab = admin.open_tab("/periods/1")
    expect not tab.is_visible("Download for payroll") and admin.get("/payroll/1").status() == 409
    tab.close()
    wait(1h)
    expect [admin, ann, anonymous()].map(it => it.get("/payroll/1").status()) == [200, 403, 401]
  })
}

test "lines go by name and then address, and no name can pass for a formula or end its cell" {
  play(() => {
    admin = signed_in("admin")
    import_roster(admin, """
      Name,Email,Percent
      Sam Lee,sam2@example.com,4
      Sam Lee,sam1@example.com,10
      =1+1,eq@example.com,3
      Jo "JJ" Ray,jo@example.com,5
      """)
    open_period(admin, "Spring", 6)
    wait(61m)
    formula = `"'=1+1","eq@example.com","3","3","Carried forward"`
    jo = `"Jo ""JJ"" Ray","jo@example.com","5","5","Carried forward"`
    first_sam = `"Sam Lee","sam1@example.com","10","6","Cut to the limit"`
    second_sam = `"Sam Lee","sam2@example.com","4","4","Carried forward"`
    expect admin.get("/payroll/1").body == file_of([formula, jo, first_sam, second_sam])

    _ = admin.send(Server.people.rename(id_of(admin, "sam2"), Edit.of("Sam Lee", "Abe Lee")))
    abe = `"Abe Lee","sam2@example.com","4","4","Carried forward"`
    expect admin.get("/payroll/1").body == file_of([formula, abe, jo, first_sam])
  })
}

fn file_of(lines: [Str]) -> Text { "{headings}{lines.join("\r\n")}\r\n" }

test "a period that has never opened has no file, and no page" with test_tabs {
  play(() => {
    admin = signed_in("admin")
    open_period(admin, "Spring", 6)
    wait(61m)
    expect [0, 1, 2].map(number => admin.get("/payroll/{number}").status()) == [404, 200, 404]
    expect admin.open_tab("/periods/2").is_visible("There's no such period.")
  })
}

test "the file is held back while a last answer is still on its way to the disk" {
  play(() => {
    (admin, ann) = ann_at_ten_percent()
    wait(59m + 58s)
    set_disk_fault(:slow(4s))
    (_, first_try) = tasks.all(
      () => reply(ann, :contribute(3)),
      () => {
        wait(3s)
        admin.get("/payroll/1")
      },
    )

    set_disk_fault(:ok)
    wait(10s)
    expect payroll_lines(admin, 1) == ["Ann,ann@example.com,0,3,Chose a percentage"]
    expect first_try.status() == 409
  })
}
