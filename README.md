# If You Don't Reply

An employee share plan's enrollment form. It shows each person exactly what silence will mean this time, and chases only those it would affect.

- **Employees** see what happens if they do nothing, and can choose a percentage, pause for one period or leave. They also see their own past periods.
- **Administrators** open periods, each with a minimum and a limit, and see a forecast of whom the terms would affect. They get a list of those who would drop or stop, send reminders, and download the results for payroll. A last reminder goes out by itself, and if they cancel a period, those who were reminded about it are told. They also invite people, singly or from a roster, and any administrator can demote or remove another.

[NOTES.md](NOTES.md) has the rules.

## Starting it
This needs Node 22.15 or later.

    ADMIN_EMAIL=you@example.com ADMIN_PASSWORD=… stet run --watch

Sign in at http://127.0.0.1:8081, invite someone under People, and open a period. `stet run` prints each mail in place of sending it, so the invitation's link is in your terminal. To try several periods, give each a deadline that's a few minutes away.

    stet prove    # proves the claims
    stet test     # runs the tests, and with --scripts also tries the built server
    stet accept   # records the saved types, after they change

Start reading at share/enrollment.stet, which works out what silence and each answer mean. src/state.stet has the saved data and its rules, and src/access.stet says who may see what. The page is in site/src/.

## Bringing in a running plan
Before opening the first period, choose Import a roster under People. You'll see who would be invited, who's already here and whose starting point would change, and nothing is saved or mailed until you confirm. The first period then treats each starting point as last period's result.

    Name,Email,Percent,Paused
    Ann,ann@example.com,10%,
    "Bo, Jr.",bo@example.com,8,yes
    Cy,cy@example.com,,

- The file is CSV in UTF-8, with up to 5,000 people and 5 MB (5,000,000 bytes).
- The first row has the headings Name and Email, and optionally Percent and Paused, in any order or case. Other columns are ignored and never stored. Blank rows, and spaces around a cell, are ignored.
- A name has up to 100 characters. An address may appear only once, whatever its case. Neither can have a line break.
- Percent is a whole number from 0 to 100, with or without %. Blank or 0 means not in the plan.
- Paused is yes, no or blank, in any case. Yes needs a percentage above 0, which they'd come back at.
- Once there's a period that hasn't been canceled, Percent and Paused are ignored, and a roster only invites people.

These are the timings with 5,000 people, from the press or the page's load until the rows are drawn. They were taken in headless Chromium, on the same 8-core machine as the built server, so add your network's time. Each list shows 25 rows at a time.

| Step | Time |
|-|-|
| Previewing a file of 5 MB | 0.2 s |
| Previewing 5,000 changes, or 20,000 faults | 0.1 s |
| Confirming 5,000 invitations, until People shows them | 0.4 s |
| Loading People | 0.1 s |
| Loading a period's chase list | 0.2 s |
| Switching to everyone taking part | 0.06 s |
| Searching any of those lists, or sorting People | 0.05 s or less |

The invitations reached a local relay in 2 s. Check that yours will take that many at once, since an invitation that it refuses isn't tried again.

## What's proved, and what's only tested
**Proved of the calculation,** for every input:
- Nobody's result is over the limit, and it never rises unless they chose a percentage. A percentage that was cut stays cut.
- Whoever has money deducted has at least the minimum deducted. A minimum never lifts anyone's percentage: all that it can do to someone who is silent is stop them, and then they count as needing a chase.
- Silence carries a percentage forward, up to the limit. It stops if it's under the minimum, fresh answers are required or they've left the company, and it never puts anyone in the plan.
- The result for someone who doesn't reply is the one that was worked out for them beforehand. An answer is followed, unless they've left the company.
- Nobody is paused without asking, or for two periods in a row.
- Someone counts as needing a chase exactly when they still work here, haven't replied, and would lose some of their percentage.
- Silence is classed as staying out, carrying on, restarting, dropping or stopping by what really happens, and a reminder's subject says "drop" or "stop" accordingly. The headline's wording is only tested, for every percentage and limit, and in a few cases with a minimum.
- The counts of those who would stop, drop or carry on, and who have replied, are each right for the people that they're given. Gathering those people for the page is only tested.

**Proved of every change that the server can save:**
- No answer is given, changed or taken back from the deadline on, and nobody answers for someone else.
- An answer carries the time at which it was given, and a record with no answer has no time. The screen chooses "You replied" by that time, so the two are also checked to agree in every reply, and in all the saved rows when a new build starts.
- Each person's record has its period's terms, and starts from their result in the period before, or in the first period from their starting point.
- Only an administrator sets, changes or removes a starting point, and only while there's no period, canceled ones aside.
- Everyone who has a starting point in the plan gets a record in the first period, and everyone who ends a period in the plan gets one in the next. Such a record is only removed if its period is canceled. A canceled period leaves none of those records.
- Only an administrator opens or changes a period, sets someone else's name, or marks a record as that of someone who has left.
- That mark agrees with the person's account whenever a record is made or its mark changes.
- A period opens only after the last has closed. Its terms never change, and its deadline only moves later. It never closes early. Once it has closed, neither it nor its records change, and once the closing is recorded it never reopens.
- A record that has an answer is never removed.
- A reminder is only recorded for someone who needs a chase, and not within 24 hours of the request or the mail that's on their record. A mail's time is never erased.
- A cancellation is recorded exactly when a period is canceled, with that period's name, and never changes afterward.
- Nobody is recorded as mailed about a period unless they had a reminder in it.

**Proved of what the server takes and gives:**
- An answer is accepted exactly when the period is open, its giver still works here, their screen is up to date, and it's a percentage from the minimum to the limit, a pause that they may take, or a choice to leave. It's saved as it was sent, and no other record changes. The same goes for taking one back.
- An employee is sent the open period's deadline and their own saved record. Each past result that they're sent is the saved one. That none is missing is only tested.
- An employee is sent their own starting point, if it's in the plan, exactly until the first period's closing has been saved.
- An import changes no period, record or answer. Everyone who was already here keeps their name, and their starting point unless the page sent a change for it. Each such change is made, and only if their starting point is still the one that it was to replace.
- The step that works out a roster's effect picks for inviting exactly those in it who have no account, and only changes a starting point to the one that it gives. Reading the file, that the preview misses no change, that the page shows what it sends, and all that an import does to accounts, newcomers and mail, are only tested.
- An invitation is only withdrawn if its owner has no record in any period. That leaves them no starting point, and no record of mail for a notice to go by. That their waiting mail is dropped is only tested.
- Nobody is sent a result as final until the period's closing has been saved.
- No reply to an employee about their name, their starting point, the open period or their past depends on a colleague's record or starting point, and nor does the acceptance or refusal of their answer. src/privacy.stet lists those six exports. Signing in, passwords and any export that's added later are only tested, and how long a reply takes isn't checked at all.
- Shutting or reopening an account updates the mark on that person's record in the open period, and changes no other record. That the button shuts the account is only tested.
- Those picked for a notice, and counted for the cancel dialog, are exactly the people in the period who haven't left the company and whose reminder is recorded as gone, perhaps gone or being sent. The step that decides on a notice only lets it go to someone who still works here and is recorded as mailed, and doesn't drop theirs. Saving the relay's answer only forgets a mail when a later period's was accepted. That the record matches what the relay did, and that a notice is queued and sent, are only tested.
- Payroll's results are given only when the period's closing has been saved, and always then. They have one line for everyone with money to deduct, or deducted last period, with that person's own name, address and percentages. Nobody has two. The "Why" column, and writing the lines as CSV, are only tested.

The compiler also checks that only src/access.stet, the rules and the reminders can look inside a record or a starting point, that accounts are only shut, reopened or withdrawn in src/people.stet, and that no change skips its proof.

**Where the proofs stop:** they take Stet's store, accounts and sign-in on trust, and say nothing of a call that panics. They cover this build's changes, and not rows that another release saved. Each rule about a change is also checked as it's saved.

**Only tested:** the administrator's lists and forecast; that a period can be opened, extended and canceled; that it gets the minimum that was typed, and a faulty one is refused; that mail goes at all, to the right people and at the right time, and that its going is recorded; inviting people, and the new invitation that follows a reminder; the limit on password resets; that the paycheck field can't stop or change an answer; and every word, figure and chart on the page. The tests include:
- the whole server beside a clerk's ledger, over random runs of rosters and periods (src/model.tests);
- every route, with a colleague's answer, pause, leaving, cut, reminder, departure or starting point as the secret (src/access.tests);
- eleven races, each with 128 seeds that vary the order, the timing and the disk's speed;
- random spells of a mail relay that's down or refuses (src/reminder_mail.tests);
- random runs of reminders, cancellations and crashes, judged by what the relay was given (src/notice_mail.tests);
- a cancellation on the built server, while a relay holds reminders that it then accepts or refuses (test/canceled_mail.mjs);
- rosters in random layouts, and random files (src/roster_file.tests);
- the largest roster on the built server, through an outage and a crash (test/large_roster.mjs);
- a store that was saved before periods had minimums (src/minimum.tests);
- random text in the paycheck field, beside the answer that's saved (src/answers.tests);
- the administrators' lists, read from the built server while it's being changed (test/busy_lists.mjs);
- stale screens, lost replies, crashes and a clock that's set back.

Deadlines go by the server's clock. A period closes for good once the server has seen its deadline pass, even if that clock was fast. Someone can get two reminders close together if the server crashes, the relay disconnects or a new one is asked for just as the first is being sent. A crash or a disconnect can repeat a notice too, under the same message id, or bring one about a reminder that the relay never finished taking.

With 5,000 employees and 40 periods, the built server used 100 MB, and each list, the payroll file and opening a period took under 0.1 s. So did canceling a period in which all 5,000 had been reminded, and their notices reached a local relay in 7 s. Previewing the costliest roster that was tried, 5 MB of commas, briefly took the server to 190 MB.

## Stet's parts
The page uses the starter's look, extra/data_table for every table, and the dialog, menus, tabs, toasts, relative_time, avatar and icons parts, and the file button from uploads. It leaves out that part's queue, which is for files that a mutation takes, since a preview is a query so that it can't save anything. There's no part for charts, so those are plain CSS.

## Putting it online
Stet's pages are experimental.

For a hosting service, run `stet release --verify --target x86_64-linux-gnu` and then `stet deploy docker`, which adds a Dockerfile and out/backup. Ship everything in out/, and give it these settings. `stet doc DEPLOY BACKUPS` has the rest.
- HOST=0.0.0.0 serves other machines, and PORT is 8080 by default. HOSTS lists the names that people call it by, separated by commas, such as notes.example.com or a router's nas.lan or nas.fritz.box. The server refuses any other, apart from an address or a local name such as localhost.
- STET_BEHIND_PROXY=https says that a proxy in front of it handles TLS. With no proxy, as on a local network, set it to `none`. Passwords and cookies then travel unencrypted.
- DATA is the folder that it saves in, which has to be on a disk that lasts. After the first start, set DATA_THERE=1, so that it won't start empty if that disk is missing. Back it up with `out/backup --from FOLDER --to NEW_FOLDER`, and never with cp.
- ADMIN_EMAIL and ADMIN_PASSWORD add an administrator. Use an address that's yours, since its mail can reset the password. If no administrator can sign in, a new address adds another.
- SMTP is the mail relay's HOST:PORT, and SMTP_LOGIN is user:password@HOST if it needs a login. MAIL_FROM is the sender's address, and SITE_URL is where a mail's links lead. Without these the server starts, but can't invite or remind anyone.
