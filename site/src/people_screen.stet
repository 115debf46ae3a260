// The administrators' list of accounts. For anyone else the query is refused, and they get the
// error page.
import icons { Icon }
import extra/data_table { DataTable }
import widgets/dialog
import widgets/menus
import widgets/toasts
import ../../share/wording
import ../../src/people { Person }
import ../../src/roles { Role }
import ./layout { Shell }
import ./people_dialogs { AddressDialog, InviteDialog, RenameDialog, role_label }

view PeopleScreen() at "/people" in Shell {
  live everyone = await Server.people.list()
  live has_starts = @everyone.any(person => (person.start else :out) is not :out)
  live columns = [
    data_table.column("name", "Name"),
    data_table.column("email", "Email"),
    data_table.column("role", "Role"),
    data_table.column("status", "Account", has_data: false),
    data_table.column("starting_point", "Starting point", has_data: false),
    data_table.actions_column("Manage"),
  ].filter(column => @has_starts or column.field != "starting_point")
  live table = data_table.table(@everyone, person => person.id, @columns, default_sort: "name")
  var is_inviting = false
  var renaming_id: Text? = none
  var correcting_id: Text? = none

  <title>"People"</title>
  <header>
    <hgroup>
      <h1>"People"</h1>
      <p>"Everyone who works here can take part, including administrators."</p>
    </hgroup>
    <div class="row">
      <a class="button" href="/people/import">"Import a roster"</a>
      <button class="primary" on.click={@is_inviting = true}>"Invite someone"</button>
    </div>
  </header>
  <DataTable table={@table} label="People">
    view cell(person, field) {
      match field {
        "role" => "{role_label(person.role)}"
        "status" => <AccountStatus person={person}/>
        "starting_point" => "{wording.standing_label(person.start else :out)}"
        "actions" => <PersonMenu
          person={person}
          on.rename={@renaming_id = person.id}
          on.correct={@correcting_id = person.id}
        />
        else => "{@table.cell_text(person, field)}"
      }
    }
  </DataTable>
  if @is_inviting { <InviteDialog on.close={@is_inviting = false}/> }
  if @everyone.first_where(person => person.id == @renaming_id) is some(person) {
    <RenameDialog person={person} on.close={@renaming_id = none}/>
  }
  if @everyone.first_where(person => person.id == @correcting_id) is some(person) {
    <AddressDialog person={person} on.close={@correcting_id = none}/>
  }
}

view AccountStatus(person: Person) {
  if person.has_left {
    <span class="status">"Left the company"</span>
  } else if not person.can_be_mailed {
    <span class="status danger">"Can't be mailed"</span>
  } else if person.is_invited {
    <span class="status warning">"Invited"</span>
  } else {
    <span class="status success">"Active"</span>
  }
}

view PersonMenu(person: Person, on.rename, on.correct) {
  <menus.Menu class="ghost icon" aria-label="Manage {person.name}">
    view label() { <Icon name={icons.ellipsis}/> }
    <menus.MenuItem on.click={on.rename()}>"Change name"</menus.MenuItem>
    if not person.is_me {
      for role in Role.all if role != person.role {
        <menus.MenuItem on.click={await Server.people.set_role(person.id, role)}>
          "Make an {role.name}"
        </menus.MenuItem>
      }
      if person.is_invited and not person.has_left {
        <menus.MenuItem on.click={on.correct()}>"Correct address"</menus.MenuItem>
        <menus.MenuItem on.click={await invite_again(person)}>
          "Send a new invitation"
        </menus.MenuItem>
      }
      if person.is_invited {
        <menus.MenuItem on.click={await Server.people.withdraw(person.id)}>
          "Withdraw invitation"
        </menus.MenuItem>
      }
      if person.has_left {
        <menus.MenuItem on.click={await Server.people.set_has_left(person.id, false)}>
          "Mark as working here"
        </menus.MenuItem>
      } else {
        <menus.MenuItem on.click={await mark_as_left(person)}>
          "Mark as left the company"
        </menus.MenuItem>
      }
    }
  </menus.Menu>
}

fn invite_again(person: Person) {
  await Server.people.invite_again(person.id)
  toasts.show("A new invitation is on its way.", kind: :success)
}

fn mark_as_left(person: Person) {
  shut_out = if person.is_invited { "Their invitation will end" } else { "They'll be signed out" }
  is_sure = await dialog.confirm(
    "Has {person.name} left the company?",
    detail: "{shut_out}, and their contribution will stop from the open period, or else the next.",
    accept: "Mark as left",
    is_destructive: true,
  )
  if is_sure { await Server.people.set_has_left(person.id, true) }
}
