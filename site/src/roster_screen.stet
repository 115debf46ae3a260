// Importing a roster: choosing the file, and then confirming what it would do.
import calls
import router
import uploads
import widgets/toasts
import ../../share/roster_limits { max_bytes, max_people }
import ../../src/roster { Effect, Preview, Proposal }
import ./layout { Shell }
import ./roster_tables { FaultTable, ProposalTables }

// The bytes are kept, so that what's imported is what was previewed, even if the file is edited.
data Chosen { file_name: Text, bytes: List<u8>, preview: Preview, is_refreshed: Bool = false }

view RosterScreen() at "/people/import" in Shell {
  live takes_starts = await Server.roster.takes_starts()
  var chosen: Chosen? = none

  action choose(file: File) {
    restart if running

    @chosen = none
    if Files.size(file) > max_bytes { fail calls.invalid(roster_limits.too_large) }
    bytes = await Files.read_bytes(file) else fail calls.invalid("That file couldn't be read.")
    preview = await Server.roster.preview(bytes)
    @chosen = Chosen { file_name: Files.name(file), bytes, preview }
  }

  action confirm(shown: Chosen, effect: Effect) {
    skip if running

    await Server.roster.confirm(shown.bytes, effect) catch refusal {
      if refusal.code != "out_of_date" { fail refusal }
      preview = await Server.roster.preview(shown.bytes)
      @chosen = Chosen { ..shown, preview, is_refreshed: true }
      return
    }

    toasts.show("The roster has been imported.", kind: :success)
    router.push("/people")
  }

  <title>"Import a roster"</title>
  <header>
    <hgroup>
      <h1>"Import a roster"</h1>
      <p>"You'll see what it would do before anything is saved or mailed."</p>
    </hgroup>
    <uploads.FileButton
      class={if @chosen is none { "primary" }}
      accept=".csv,text/csv"
      multiple={false}
      disabled={confirm.running}
      on.files={for file in value { choose(file) }}
    >
      "Choose a file"
    </uploads.FileButton>
  </header>
  if @chosen is some(shown) {
    if shown.is_refreshed {
      <p class="alert warning" role="alert">
        "Something changed after that preview, so nothing was imported. This is a fresh one."
      </p>
    }
    match shown.preview {
      :faulty(faults) => {
        <p class="alert danger" role="alert">
          "{shown.file_name} has {faults.size.with_noun("fault", "faults")}, so it can't be imported. Correct it, and choose it again."
        </p>
        <FaultTable faults={faults}/>
      }
      :ready(proposal) => {
        <Summary
          file_name={shown.file_name}
          proposal={proposal}
          is_confirming={confirm.running}
          on.confirm={confirm(shown, proposal.effect)}
        />
        <ProposalTables proposal={proposal}/>
      }
    }
  } else if choose.running {
    <p class="empty" role="status">"Reading the file…"</p>
  } else {
    <Instructions takes_starts={@takes_starts}/>
  }
}

const too_late = "Percentages and pauses are ignored, since a period has already been opened."

view Instructions(takes_starts: Bool) {
  <div class="card stack">
    <p>
      "Choose a UTF-8 CSV file of up to {max_people.with_commas()} people and 5 MB. Its first row has these headings, in any order. Other columns are ignored, and never stored."
    </p>
    <ul>
      <li>
        <strong>"Name"</strong>" and "<strong>"Email"</strong>". Each new address is invited."
      </li>
      if takes_starts {
        <li>
          <strong>"Percent"</strong>
          ", if you already have a plan. It's a whole number from 0 to 100, where blank or 0 means not in the plan. The first period starts from it."
        </li>
        <li>
          <strong>"Paused"</strong>
          ", which is optional too. It's yes, no or blank, and yes needs a percentage to come back at."
        </li>
      }
    </ul>
    if not takes_starts { <p class="muted">{too_late}</p> }
  </div>
}

view Summary(file_name: Str, proposal: Proposal, is_confirming: Bool, on.confirm) {
  live effect = proposal.effect

  <div class="card stack">
    <h2>"Preview of {file_name}"</h2>
    <dl class="stats">
      <div><dt>"To invite"</dt><dd>{@effect.newcomers.size.with_commas()}</dd></div>
      <div><dt>"Already here"</dt><dd>{proposal.already_here.size.with_commas()}</dd></div>
      <div><dt>"Starting points to change"</dt><dd>{@effect.changes.size.with_commas()}</dd></div>
    </dl>
    match proposal.percentages {
      :used => {}
      :not_given => <p class="alert">"There's no Percent column, so no starting point is set."</p>
      :ignored => <p class="alert">{too_late}</p>
    }
    <div class="row">
      if @effect.newcomers.is_empty() and @effect.changes.is_empty() {
        <p role="status">"This roster would change nothing."</p>
      } else {
        <p role="status">"Nothing has been saved or mailed yet."</p>
        <button class="primary end" disabled={is_confirming} on.click={on.confirm()}>
          "Confirm import"
        </button>
      }
    </div>
  </div>
}
