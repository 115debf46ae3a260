# If You Don't Reply

This is a web app for enrolling in an employee share plan. It shows each person exactly what will happen if they do nothing, and chases only those whose contribution would drop or stop.

An administrator invites people, singly or from a roster, and opens enrollment periods. Each period has a deadline, and a minimum and a limit on the percentage of pay that may be set aside. Employees choose a percentage, pause for one period or leave, and earlier choices normally carry forward. The administrator sees whom silence would affect and can remind them, and a last reminder goes out by itself. When the period closes, the administrator downloads a file that tells payroll what to deduct.

[SPEC.md](SPEC.md) is the owner's brief, and [NOTES.md](NOTES.md) has the rules.

## An example
You need Stet, and Node 22.15 or later. Run this in the project's folder. It writes a roster of two people, and starts the server with its data in tmp/example.

    mkdir -p tmp
    printf 'Name,Email,Percent\nAnn,ann@example.com,10\nBo,bo@example.com,8\n' > tmp/roster.csv
    DATA=tmp/example ADMIN_EMAIL=admin@example.com ADMIN_PASSWORD=try-the-plan stet run

1. Once it prints `ready 8080`, open http://127.0.0.1:8080, and sign in as `admin@example.com` with the password `try-the-plan`.
2. Press **People**, **Import a roster** and **Choose a file**, and pick tmp/roster.csv. Then press **Confirm import**. The server prints its mail in your terminal, in place of sending it.
3. Find the mail to Ann in your terminal, and open its link, without the quotes, in a private window. Choose a password, and sign in there as `ann@example.com`.
4. Back in the first window, press **Periods** and **Open a period**. Name it Spring, set its limit to 6, and give it a deadline that's five minutes away. Press **Open the period** and **Open it**. Ann and Bo are both listed to chase.
5. Ann's window now says "Your contribution drops from 10% to 6%." Enter 5 under **Percent of pay**, and press **Send my answer**. Bo doesn't reply.
6. Once the deadline has passed, press **Download for payroll** in the first window. You get this file:

       Name,Email,Percent deducted last period,Percent to deduct,Why
       "Ann","ann@example.com","10","5","Chose a percentage"
       "Bo","bo@example.com","8","6","Cut to the limit"

Stop the server with Ctrl-C, and remove tmp/example if you want to start afresh.

## Rosters
A roster invites people, and before the first period it also gives each of them a starting point, which stands for their last period's result. You see what it would do before anything is saved or mailed.

- The file is CSV in UTF-8, with up to 5,000 people and 5 MB (5,000,000 bytes).
- The first row has the headings Name and Email, and optionally Percent and Paused, in any order or case. Other columns, blank rows and the spaces around a cell are ignored.
- A name has up to 100 characters. An address has to be one that can be mailed, and may appear only once. Neither can have a line break.
- Percent is a whole number from 0 to 100, with or without %. A blank or 0 means that they aren't in the plan.
- Paused is yes, no or blank, in any case. A yes needs a percentage above 0, which they'd come back at.
- A cell with a comma in it, such as `"48,050"`, needs quotes. A person's row may have fewer cells than the headings do, but not more, even if the extra ones are blank.
- Once there's a period that hasn't been canceled, Percent and Paused are ignored.

With 5,000 people on an 8-core machine, a preview, an import and each list took under half a second in Chromium. With 40 periods as well, the server used 100 MB, and the costliest roster briefly took it to 190 MB.

## What's proved, and what's only tested
A *record* is one person's part in one period. `stet prove` proves these things of the server, for every input:
- **Percentages.** What's deducted is nothing, or else from the minimum to the limit. A percentage never rises unless its owner chose that, and a pause is only ever asked for and never follows another. Someone who doesn't reply gets the result that was worked out for their silence. They need a chase exactly when they still work here and that would cost them some of their percentage.
- **Answers.** An answer is accepted exactly when the period is open, its giver still works here, their screen is up to date and the terms allow it. It's saved as it was sent, and no account can answer for another.
- **Periods.** Only an administrator opens or changes one, and only one is open at a time. Its terms never change, and its deadline only moves later. Everyone in the plan is carried into it, it can't be canceled once it has an answer, and neither it nor its records change once it has closed.
- **Payroll.** The results are refused until the closing has been saved. They then have exactly one line for each account with money deducted in that period or the last, with its own name, address and percentages.
- **Privacy.** The six calls that src/privacy.stet lists give an employee nothing that depends on a colleague's record or starting point.
- **People.** Only an administrator renames someone else, marks a record as a leaver's or sets a starting point. An import changes no period or record, and for those already here it makes just the changes that were confirmed. An address is only corrected for someone who has neither signed up nor left, and that changes no record.
- **Mail.** A reminder is only queued for someone who needs a chase, and not within 24 hours of the last in their record. A notice of cancellation is only cleared to go to someone who still works here and is listed as having been reminded.

Those are the main claims, and smaller ones stand beside the code that they're about. The proofs take Stet's store, accounts and sign-in on trust, including who counts as an administrator. They say nothing of a call that panics, or of data that another release saved.

**The rest is only tested.** That includes the whole page, the administrators' lists, reading a roster, inviting people, telling that two addresses are the same, and the layout and "Why" column of payroll's file. It also includes whether a mail goes, when, to whom and with what words, and whether the list of those who were reminded is true. The tests run the real server and page through races, crashes, mail outages and older stores, and beside a clerk's ledger (src/model.tests). The scripts in test/ try the built server, with up to 5,000 people. Nothing checks whether the time that a reply takes gives anything away.

## Known limits
**People and mail**
- Administrators are trusted to correct an address honestly. One could give a mailbox of their own to someone who hasn't signed up, and then sign up and answer as them. The old address isn't told.
- An address with an accent before the @, such as josé@example.com, needs a relay that offers SMTPUTF8. It's accepted either way, but without that its invitation is given up and its reminder stays at "Waiting to send".
- An invitation is given up at once if the relay's codes say that the address or the message is bad, and some relays word a sending limit that way. After any other refusal, such as a 550 once the relay has taken all of it, it's sent again five minutes later, and tried for three days.
- Someone whose invitation was given up or has expired can have money taken from their pay with no way to sign in. They're still shown as "Invited", and only get a new one if they're reminded or an administrator sends it.
- Someone can be cut or stopped with no reminder, if the server or the relay is down from the last reminder until the deadline, or if they take back their answer after it. A closed period's page doesn't show who was never reached.
- Only those who were mailed, and aren't marked as having left just then, are told of a cancellation. So someone who read on their screen that they'd stop can carry on unwarned.
- A crash or a disconnect can repeat a mail, or bring a notice about a reminder that never arrived. A relay that keeps hanging up after taking a mail floods its reader with copies. A reminder that's asked for just as another is being sent can follow it closely.

**Periods**
- One answer is enough to prevent canceling, and so makes a mistyped minimum or limit final.
- Someone who pauses can be stopped by the next period's minimum, though they're chased first.
- Someone who is marked as having left just after a deadline stays in that period's payroll file, at their full percentage.
- Deadlines go by the server's clock. A period closes for good even if that clock was fast or the server was down, and silence takes effect for those who couldn't answer.

**Rosters** (check the preview, especially if the file was written by hand)
- A comma without quotes isn't caught if the row also leaves out its last cells, or if blank headings make room for it. Under `Name,Email,Salary,Percent,Notes`, the row `Bo,bo@example.com,48,050,` starts Bo at 50%.
- Two stray quotes in an ignored column, such as ditto marks, drop every row after the first quote's, up to and including the second's.
- A heading that's nearly right, such as `Paused?`, is ignored without a word.

**The form**
- If a period is canceled and opened again with the same limit, a form that was left open can still suggest a starting point that has since been corrected. The first press of "Send my answer" is stopped, but the second saves it.
- Typing 0 or 2.5 as the percentage shows "Add your paycheck for an estimate.", and not what's wrong with it. Sending it is refused.
- Pressing Enter in "Your paycheck" sends the answer.
- Only Chromium has been tried.

**The store**
- A store whose end has been cut off can pass for a crash. The server then starts without the last changes, and says so only in its log. Backups haven't been tried.

## Working on it
Start reading at share/enrollment.stet, which works out what silence and each answer mean. src/state.stet has the saved data and its rules, src/access.stet says who may see what, and the page is in site/src/. In the code, a record is an `Entry`, the last reminder is `last_call`, and an account is a `Member`, whose `name` is its email address. [AGENTS.md](AGENTS.md) says what to watch for.

    stet prove    # proves the claims
    stet test     # runs the tests, and with --scripts also tries the built server
    stet accept   # records the saved types, after they change

The page uses the starter's look, extra/data_table for every table, and the dialog, menus, tabs, toasts, relative_time, avatar and icons parts, and the file button from uploads. It leaves out that part's queue, which is for files that a mutation takes, since a preview is a query so that it can't save anything. There's no part for charts, so those are plain CSS.

## Putting it online
Stet's pages are experimental.

For a hosting service, run `stet release --verify --target x86_64-linux-gnu` and then `stet deploy docker`, which adds a Dockerfile and out/backup. Ship everything in out/, and give it these settings.
- HOST=0.0.0.0 serves other machines, and PORT is 8080 by default. HOSTS lists the names that people call it by, separated by commas, such as plan.example.com or a router's nas.lan or nas.fritz.box. The server refuses any other, apart from an address or a local name such as localhost.
- STET_BEHIND_PROXY=https says that a proxy in front of it handles TLS. With no proxy, as on a local network, set it to `none`. Passwords and cookies then travel unencrypted.
- DATA is the folder that it saves in, which has to be on a disk that lasts. After the first start, set DATA_THERE=1, so that it won't start empty if that disk is missing. Back it up with `out/backup --from FOLDER --to NEW_FOLDER`, and never with cp.
- ADMIN_EMAIL and ADMIN_PASSWORD add an administrator. Use an address that's yours, since its mail can reset the password. One that can't be mailed is refused. If no administrator can sign in, a new address adds another.
- SMTP is the mail relay's HOST:PORT, and SMTP_LOGIN is user:password@HOST if it needs a login. MAIL_FROM is the sender's address, and SITE_URL is where a mail's links lead. Without these the server starts, but can't invite or remind anyone.

After an upgrade that changes the page, tabs that are still open say that they're out of date, and show no new outcomes until they're reloaded. share/edition.stet does that. A script that asks for periods or enrollments has to give the edition too, as test/edition.mjs shows.
