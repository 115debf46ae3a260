# If You Don't Reply

An employee share plan's enrollment form. It shows each person exactly what silence will mean this time, and chases only those it would affect.

- **Employees** see what happens if they do nothing, and can choose a percentage, pause for one period or leave. They also see their own past periods.
- **Administrators** open periods, each with a minimum and a limit, and see a forecast of whom the terms would affect. They get a list of those who would drop or stop, send reminders, and download the results for payroll. A last reminder goes out by itself, and if they cancel a period, those who were reminded about it are told. They also invite people, singly or from a roster, and correct the address of anyone who hasn't signed up. Any administrator can demote or remove another.

[NOTES.md](NOTES.md) has the rules.

## Starting it
This needs Node 22.15 or later.

    ADMIN_EMAIL=you@example.com ADMIN_PASSWORD=… stet run --watch

Sign in at http://127.0.0.1:8081, invite someone under People, and open a period. `stet run` prints each mail in place of sending it, so the invitation's link is in your terminal. To try several periods, give each a deadline that's a few minutes away.

    stet prove    # proves the claims
    stet test     # runs the tests, and with --scripts also tries the built server
    stet accept   # records the saved types, after they change

Start reading at share/enrollment.stet, which works out what silence and each answer mean. src/state.stet has the saved data and its rules, and src/access.stet says who may see what. The page is in site/src/.

## Bringing in a running plan
Before opening the first period, choose Import a roster under People. You'll see who would be invited, who's already here and whose starting point would change, and nothing is saved or mailed until you confirm. The first period then treats each starting point as last period's result.

    Name,Email,Percent,Paused
    Ann,ann@example.com,10%,
    "Bo, Jr.",bo@example.com,8,yes
    Cy,cy@example.com,,

- The file is CSV in UTF-8, with up to 5,000 people and 5 MB (5,000,000 bytes).
- The first row has the headings Name and Email, and optionally Percent and Paused, in any order or case. Other columns are ignored and never stored. Blank rows, and spaces around a cell, are ignored.
- A name has up to 100 characters. An address has to be one that can be mailed, and may appear only once, whatever its case or the spelling of its domain. Neither can have a line break.
- Percent is a whole number from 0 to 100, with or without %. Blank or 0 means not in the plan.
- Paused is yes, no or blank, in any case. Yes needs a percentage above 0, which they'd come back at.
- A cell with a comma in it, such as `"48,050"`, needs quotes. A person's row that has more cells than the row of headings is a fault, even if the extra ones are blank. A row may have fewer.
- **That can't catch a comma without quotes in a row that also leaves out its last cells.** Under `Name,Email,Salary,Percent,Notes`, the row `Bo,bo@example.com,48,050,` has five cells, and starts Bo at 50%. Blank cells after the last heading make room for one in the same way. A spreadsheet adds the quotes for you, but if the file was written by hand, check the preview's starting points.
- Once there's a period that hasn't been canceled, Percent and Paused are ignored, and a roster only invites people.

These are the timings with 5,000 people, from the press or the page's load until the rows are drawn. They were taken in headless Chromium, on the same 8-core machine as the built server, so add your network's time. Each list shows 25 rows at a time.

| Step | Time |
|-|-|
| Previewing a file of 5 MB | 0.2 s |
| Previewing 5,000 changes, or 20,000 faults | 0.1 s |
| Confirming 5,000 invitations, until People shows them | 0.4 s |
| Loading People | 0.1 s |
| Loading a period's chase list | 0.2 s |
| Switching to everyone taking part | 0.06 s |
| Searching any of those lists, or sorting People | 0.05 s or less |

The invitations reached a local relay in 2 s. Check that yours will take that many at once. An invitation that it refuses is tried again for three days, unless the refusal's codes say that the address or the message is bad, and some relays word a sending limit that way.

## What's proved, and what's only tested
Here a *record* is one person's part in one period: its terms, where they stood before it, their answer and their last reminder. A period is *final* once the server has saved its closing, which is normally a moment after the deadline.

**Proved of the calculation,** for every input:
- Nobody's result is over the limit, and it never rises unless they chose a percentage. A percentage that was cut stays cut.
- Whoever has money deducted has at least the minimum deducted. A minimum never lifts anyone's percentage. It can only stop someone who is silent, and then they need a chase.
- Silence carries a percentage forward, up to the limit. It stops if it's under the minimum, fresh answers are required or they've left the company. Silence never puts anyone in the plan.
- Someone who doesn't reply gets the result that was worked out for their silence. An answer is followed, unless they've left the company.
- Nobody is paused without asking, or for two periods in a row.
- Someone needs a chase exactly when they still work here, haven't replied, and would lose some of their percentage.
- Silence is rightly classed as staying out, carrying on, restarting, dropping or stopping. A reminder's subject says "drop" or "stop" to match.
- The counts of those who would stop, drop or carry on, and who have replied, are right. Gathering the people to count is only tested.

**Proved of answers:**
- An answer is accepted exactly when the period is open, its giver still works here, their screen is up to date, and it's allowed. That means a percentage from the minimum to the limit, a pause that they may take, or a choice to leave. The same goes for taking one back.
- An answer is saved as it was sent, with the time at which it was given, and no other record changes. A record with no answer has no such time.
- No answer is given, changed or taken back from the deadline on, and nobody answers for someone else.
- A record that has an answer is never removed.

**Proved of periods and payroll:**
- Only an administrator opens or changes a period. It opens only after the last has closed.
- A period's terms never change, its deadline only moves later, and it never closes early.
- Once a period has closed, neither it nor its records change. Once it's final, it never reopens.
- Everyone who is in the plan gets a record when a period opens. It has that period's terms, and starts from their last result, or in the first period from their starting point.
- Records are removed only when their period is canceled, and then they all are. Each cancellation is saved with its period's name and never changes, and no false one is saved.
- Nobody is sent a result as final until its period is. Payroll's results are refused until then, and always given afterward.
- Payroll's results have one line for everyone with money to deduct, or deducted last period, with their own name, address and percentages. No account has two. The "Why" column, and putting each figure under its heading in the file, are only tested.

**Proved of what an employee is sent:**
- They get the open period's deadline and their own record. Each past result that they get is the saved one. That none is missing is only tested.
- If their starting point is in the plan, they get it until the first period is final, and not afterward.
- None of that, nor their name, nor whether their answer is accepted, depends on a colleague's record or starting point. src/privacy.stet lists the six calls that this covers. Any other call is only tested, and how long a reply takes isn't checked at all.

**Proved of people and rosters:**
- Only an administrator sets someone else's name, or marks them as having left.
- A record says that someone has left only if their account was shut when it was marked. Shutting or reopening an account updates their record in the open period, and no other. That the button shuts the account is only tested.
- Only an administrator sets, changes or removes a starting point, and only while there's no period, canceled ones aside.
- An import changes no period, record or answer. Everyone who was already here keeps their name.
- For those people, an import makes just the changes of starting point that were confirmed. It's refused if one that it would replace has changed since the preview.
- The step that compares a roster with the accounts picks for inviting exactly those for whom it finds none, and only changes a starting point to the roster's figure. It always finds an account that's spelled as the roster has it. Finding one under its domain's other spelling, reading the file, that the preview shows every change, and all that an import does to newcomers, accounts and mail, are only tested.
- An invitation is only withdrawn if its owner has no record in any period, and their starting point goes with it. That their waiting mail is dropped is only tested.
- An address is only corrected for someone who hasn't signed up and hasn't left, and no other account's is set. That changes no name, starting point, period, record or answer. That their role stays, their links end and their mail follows them is only tested.
- The new address passes the app's test of what can be mailed, and no account is already spelled that way. **That an accepted address really gets its mail, and can sign in, is only tested.**

**Proved of reminders, and of the notices that a period was canceled:**
- A reminder is only queued for someone who needs a chase, and not within 24 hours of when their record says that the last was asked for or went. The time of a mail is never erased from a record.
- Those picked for a notice are exactly those in the period who still work here, and whose reminder is listed as sent, perhaps sent or being sent.
- The last check before a notice goes lets it through only if they still work here and their reminder is listed as sent or perhaps sent. It never drops such a notice. An answer from the mail relay only takes them off that list if it accepts their reminder about a later period.
- **That the list of sent reminders is true is only tested.** So it isn't proved that everyone on it really had a reminder, or that any mail goes to the right person, or at all.

The compiler also checks that only src/access.stet, the rules and the reminders can look inside a record or a starting point, that accounts are only shut, reopened or withdrawn in src/people.stet, that only a correction changes an address, and that no change skips its proof.

**Where the proofs stop:**
- They end at the server. That the page sends what was typed or previewed is only tested, and so is every word, figure and chart on it, including the headline about silence.
- They take Stet's store, accounts and sign-in on trust. That includes who counts as an administrator, and keeping everyone else from the administrators' lists and payroll's file.
- They say nothing of a call that panics, or of data that another release saved. The rules in src/state.stet are also checked as each change is saved.

**Also only tested:** the administrator's lists and forecast; that a period can be opened, extended and canceled, and becomes final after its deadline; that it gets the terms that were typed, and a faulty minimum is refused; when mail goes, and what its body says; inviting people, and the new invitation that follows a reminder; the limit on password resets; that a tab from another release is refused; and that the paycheck field can't stop or change an answer. The tests include:
- the whole server beside a clerk's ledger, over random runs of rosters, periods and corrected addresses (src/model.tests);
- every route, with a colleague's answer, pause, leaving, cut, reminder, departure or starting point as the secret (src/access.tests);
- fourteen races, each with 128 seeds that vary the order, the timing and the disk's speed;
- random spells of a mail relay that's down or refuses (src/reminder_mail.tests);
- random runs of reminders, cancellations and crashes, judged by what the relay was given (src/notice_mail.tests);
- a cancellation on the built server, while a relay holds reminders that it then accepts or refuses (test/canceled_mail.mjs);
- rosters in random layouts or with a stray comma, and random files (src/roster_file.tests);
- the largest roster on the built server, through an outage and a crash (test/large_roster.mjs);
- a store that was saved before periods had minimums (src/minimum.tests);
- random addresses, invited, mailed and signed in with in Chromium, and a store that has accented and unmailable ones (src/addresses.tests);
- the queries that a tab from before minimums sends, and a wrong edition on each query that outcomes come from (src/upgrade.tests). Real tabs were only taken through an upgrade by hand;
- random text in the paycheck field, beside the answer that's saved (src/answers.tests);
- the administrators' lists, read from the built server while it's being changed (test/busy_lists.mjs);
- stale screens, lost replies, crashes and a clock that's set back.

Deadlines go by the server's clock. A period closes for good once the server has seen its deadline pass, even if that clock was fast. Someone can get two reminders close together if the server crashes, the relay disconnects or a new one is asked for just as the first is being sent. A crash or a disconnect can repeat a notice too, under the same message id, or bring one about a reminder that the relay never finished taking.

With 5,000 employees and 40 periods, the built server used 100 MB, and each list, the payroll file and opening a period took under 0.1 s. So did canceling a period in which all 5,000 had been reminded, and their notices reached a local relay in 7 s. Previewing the costliest roster that was tried, 5 MB of commas, briefly took the server to 190 MB.

## Stet's parts
The page uses the starter's look, extra/data_table for every table, and the dialog, menus, tabs, toasts, relative_time, avatar and icons parts, and the file button from uploads. It leaves out that part's queue, which is for files that a mutation takes, since a preview is a query so that it can't save anything. There's no part for charts, so those are plain CSS.

## Putting it online
Stet's pages are experimental.

For a hosting service, run `stet release --verify --target x86_64-linux-gnu` and then `stet deploy docker`, which adds a Dockerfile and out/backup. Ship everything in out/, and give it these settings. `stet doc DEPLOY BACKUPS` has the rest.
- HOST=0.0.0.0 serves other machines, and PORT is 8080 by default. HOSTS lists the names that people call it by, separated by commas, such as notes.example.com or a router's nas.lan or nas.fritz.box. The server refuses any other, apart from an address or a local name such as localhost.
- STET_BEHIND_PROXY=https says that a proxy in front of it handles TLS. With no proxy, as on a local network, set it to `none`. Passwords and cookies then travel unencrypted.
- DATA is the folder that it saves in, which has to be on a disk that lasts. After the first start, set DATA_THERE=1, so that it won't start empty if that disk is missing. Back it up with `out/backup --from FOLDER --to NEW_FOLDER`, and never with cp.
- ADMIN_EMAIL and ADMIN_PASSWORD add an administrator. Use an address that's yours, since its mail can reset the password. One that can't be mailed is refused. If no administrator can sign in, a new address adds another.
- SMTP is the mail relay's HOST:PORT, and SMTP_LOGIN is user:password@HOST if it needs a login. MAIL_FROM is the sender's address, and SITE_URL is where a mail's links lead. Without these the server starts, but can't invite or remind anyone. The relay has to offer SMTPUTF8 if any address has an accent before its @.

After an upgrade that changes the page, tabs that are still open say that they're out of date, and show no new outcomes until they're reloaded. share/edition.stet does that. A script that asks for periods or enrollments has to give the edition too, as test/edition.mjs shows.
