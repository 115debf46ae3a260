// The forms that invite someone and correct their name or address.
import editing { Draft }
import widgets/dialog
import widgets/toasts
import ../../src/people { Person }
import ../../src/roles { Role }
import ./layout { EmailField, Field }

pub table role_label(role: Role) -> Str {
  :employee      => "Employee"
  :administrator => "Administrator"
}

pub view InviteDialog(on.close) {
  <dialog.Dialog aria-label="Invitation" on.close={on.close()}>
    <form
      on.submit={
        await Server.people.invite(form)
        toasts.show("The invitation is on its way.", kind: :success)
        on.close()
      }
    >
      <h2>"Invite someone"</h2>
      <Field label="Their name" name="name" required autocomplete="off"/>
      <EmailField label="Their email" name="email" autocomplete="off"/>
      <label>
        "Their role"
        <select name="role">
          for role in Role.all { <option value={role}>{role_label(role)}</option> }
        </select>
      </label>
      <p class="muted">
        "An administrator sees everyone's choices, and can demote any other, including you."
      </p>
      <footer>
        <button type="button" on.click={on.close()}>"Cancel"</button>
        <button class="primary">"Send invitation"</button>
      </footer>
    </form>
  </dialog.Dialog>
}

pub view RenameDialog(person: Person, on.close) {
  var draft = Draft.of(person.name)

  <dialog.Dialog aria-label="New name" on.close={on.close()}>
    <form
      edits={edit @draft}
      key={person.id}
      on.submit={
        await Server.people.rename(person.id, form)
        on.close()
      }
    >
      <h2>"Change a name"</h2>
      <Field label="Name for {person.email}" value={edit @draft} required autocomplete="off"/>
      <footer>
        <button type="button" on.click={on.close()}>"Cancel"</button>
        <button class="primary">"Save"</button>
      </footer>
    </form>
  </dialog.Dialog>
}

pub view AddressDialog(person: Person, on.close) {
  var draft = Draft.of(person.email)

  <dialog.Dialog aria-label="New address" on.close={on.close()}>
    <form
      edits={edit @draft}
      key={person.id}
      on.submit={
        await Server.people.correct_address(person.id, form)
        toasts.show("A new invitation is on its way.", kind: :success)
        on.close()
      }
    >
      <h2>"Correct an address"</h2>
      <EmailField label="Email for {person.name}" value={edit @draft} autocomplete="off"/>
      <p class="muted">
        "Their earlier links will end, and whoever reads the new address can sign up as them. They keep their part in the plan."
      </p>
      <footer>
        <button type="button" on.click={on.close()}>"Cancel"</button>
        <button class="primary">"Save and invite"</button>
      </footer>
    </form>
  </dialog.Dialog>
}
