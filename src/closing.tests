import tasks
import test_tabs { css }
import server/scenarios { set_disk_fault, wait }
import ../share/enrollment { Terms }
import ./state { Period }
import ./helpers/companies { ann_at_ten_percent }
import ./helpers/scenes { play }
import ./helpers/screens { table_rows }
import ./helpers/steps { reply }

test "a closing is recorded at the deadline, and not if its job comes sooner" {
  (deadline, terms) = (Moment.epoch() + 24h, Terms { limit: 10, needs_fresh_answers: false })
  (early_by, is_recorded) = each((1ms, false), (0ms, true))
  var db = State {}, tx = saved_state.fake_tx("", deadline - early_by)
  db.periods.put(1, Period { name: "Spring", note: "", terms, deadline })
  db.closings.put(1, deadline)
  close(edit db, edit tx, 1)
  expect db.is_open(1, deadline - 1h) != is_recorded
}

test "no screen calls a result final while a last answer is still on its way to the disk"
    with scenarios, test_tabs {
  play(() => {
    (admin, ann) = ann_at_ten_percent()
    wait(59m + 56s)
    (office, home) = (admin.open_tab("/periods/1"), ann.open_tab("/"))
    set_disk_fault(:slow(8s))
    (_, were_final) = tasks.all(
      () => reply(ann, :contribute(3)),
      () => {
        wait(6500ms)
        (office.has_text(css("hgroup"), "final"), home.is_visible("Your result for Spring"))
      },
    )
    expect were_final == (false, false)

    set_disk_fault(:ok)
    wait(20s)
    expect office.has_text(css("hgroup"), "These results are final.")
    expect table_rows(office)
      == ["Ann | ann@example.com | Not in the plan | 3% | Chose a percentage"]
    expect home.texts(css(".headline")) == ["You set aside 3% of your pay."]
  })
}
