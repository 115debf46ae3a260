# Notes

## Open questions
There are none.

## Rules that always hold
### Who may see and do what
- A visitor can only sign in or reset a password. Nobody joins without an invitation, except an administrator whom ADMIN_EMAIL adds.
- An employee sees the periods' terms and their own choices and starting point, and nothing about anyone else's. An administrator sees everyone's, since the lists and payroll need them.
- My answer can only be given, changed or taken back from my own account. Administrators are trusted not to sign up as me before I do, by correcting my address to one of theirs.
- Whatever I type as my paycheck, my answer is the one that I chose.
- Only an administrator opens, extends or cancels a period, sees the lists, sends reminders, manages people and their names, and previews or imports a roster. They take part in the plan like any employee.

### Percentages
- Whoever has money deducted for a period has from its minimum to its limit deducted, whether they chose the percentage or it was carried forward.
- My percentage never rises by itself, even to meet a minimum. If a limit cut it, it stays cut when the limit goes back up. If I'm not in the plan, doing nothing never puts me in it.
- If I do nothing, my percentage carries forward, unless it's under the period's minimum, the period requires fresh answers or I've left the company. Then it stops. If I'm under the minimum, I'm told so and chased, and may still pause if I could otherwise.
- A pause lasts exactly one period, so I can't pause two in a row.
- I'm only counted as having left the company if an administrator has shut my account.
- What I'm told will happen if I do nothing is what happens, even after an upgrade. A tab from an earlier release shows the outcomes that a reload would, or else says that it's out of date and shows no new ones, though it may keep what it last showed.

### Periods
- No answer is taken once the deadline has come, even from a screen that was already open.
- One period is open at a time.
- A period's minimum, its limit, and whether it requires fresh answers, never change once it has opened. Its deadline can only move later.
- Nothing about a closed period ever changes, except that it shows each person's current name and address.
- A period that anyone has answered can't be canceled.
- Payroll gets each account's final result exactly once.

### Chasing
- I'm listed and reminded only if I haven't answered, and my contribution would drop or stop because of that.
- If I was mailed what my silence would mean, and that period is canceled, I'm told so, unless I've left the company, my invitation has been withdrawn, or I've since been reminded about a later period.
- Nobody is told of a cancellation that didn't happen, or of a period that they weren't mailed about. A reminder counts as mailed if the relay had all of it and its answer was lost.

### Addresses
- Any address that's accepted can be mailed, though one with an accent before the @ needs a relay that offers SMTPUTF8. Once its owner has signed up, they can sign in with it on the page.
- An address is the same in any case, and in either spelling of its domain, such as müller.example and xn--mller-kva.example. No second account is made under the same address.
- Only an administrator corrects an address, and only of someone who hasn't signed up and hasn't left. That changes nobody's name, role, starting point, percentage, answer, reminders or result.

### Rosters
- An import does everything that its preview showed and nothing else, or it does nothing. A preview saves nothing and mails nobody.
- While a period is open, and once one has closed, no roster changes anyone's percentage.
- The first period treats a starting point exactly as last period's result. It's neither an answer nor a past period.
- A roster's other columns are never stored.
- An invitation can't be withdrawn while its owner has a part in an open or closed period.

## Other rules that people will notice
### Opening and closing a period
- Percentages are whole numbers. A limit is from 1% to 100%, and a minimum is from 1% up to the limit. A deadline is at most 90 days away when it's set. A period's name has up to 60 characters, and its note up to 1,000.
- The form shows a forecast, and asks before it opens a period. Its minimum begins as the last period's, canceled ones aside. A minimum is 1% if it's left blank, and for periods that were saved before there were minimums.
- A minimum above 1% is given with the limit when a period is opened, on its page, in the list of periods and in an employee's past periods. An employee's form always gives the range, or one figure if its ends are the same.
- The app doesn't announce that a period has opened. Telling those who might want to join is left to the company.
- Results are final once the server has saved the period's closing, which is normally a moment after the deadline. Until then the screens still show the period as open, though answers are refused.
- Payroll's file is in order of name and then address. A name that could pass for a formula gets a ' before it.

### Answers and silence
- An answer can be changed or taken back until the deadline. Taking it back is the same as never having replied.
- Only someone who contributed in the last period can pause. Someone who leaves the plan can join again in any later period.
- Someone who is stopped by a minimum is out of the plan, and stays out if the minimum comes down again. The reason that they and payroll are given is "Under the minimum", unless fresh answers were required anyway. Their form's percentage begins blank.
- A pause keeps a percentage, even one under the minimum, but a lower limit cuts it. Someone who pauses at 10% under a limit of 6% comes back at 6%, and the form says so first.
- When a pause ends, silence treats the kept percentage like any other. If it restarts in full, their screen says so and they aren't chased. If it's cut, or is stopped by the minimum or by fresh answers, they are.
- The paycheck field is optional, and is never sent or stored. It takes an amount such as 2,450.50, or 2450,50 if the browser's language writes it so, with one $, £ or € before or after it and spaces at either end. Any other text gets a hint and no estimate.
- An employee's table has all of their past periods, and their chart has the last eight.

### Reminders and notices
- The last reminder goes out two days before the deadline, or halfway to one that's less than four days off. Extending the deadline sets a new one. Someone who is only affected after it, by taking back an answer or being marked as working here again, is listed, but only mailed if an administrator presses Remind.
- Within a period, nobody is reminded within 24 hours of when their latest reminder was asked for, or of when it went. A notice isn't a reminder, so the 24 hours don't hold it back, it holds back no reminder, and the list never shows it.
- A reminder or a notice outlasts a restart, and is tried every few minutes for as long as the relay is down or refuses it.
- A waiting reminder is only dropped if they reply or leave the company, if the period closes or is canceled, or if a newer one takes its place.
- A waiting notice is only dropped if they leave the company, if their invitation is withdrawn, or if the relay accepts a reminder to them about a later period first. Being marked as working here again doesn't bring back one that was dropped.
- A cancellation brings one notice to each person who is to be told, however many reminders they had. It names the period and says when it was canceled, that the reminder no longer holds, that their contribution may now carry on, and where to check. Its subject has no percentage, so it leaves out the period's name.
- If a reminder is being sent as its period is canceled, the notice waits for the relay's answer, and goes unless that's a refusal. The dialog that asks before canceling says how many people will be told, if any will, and counts these too.
- Mail gives times in the time zone of whoever opened the period, or in UTC if the server doesn't know that zone.

### People and invitations
- Any administrator can demote or remove another, but not themselves.
- Marking someone as having left the company signs them out and stops their contribution, from the open period or else the next. Undoing that before the deadline restores their percentage and their answer. It also ends their invitation's link, so if they hadn't signed up they then need a new one.
- Someone who hasn't signed up is carried forward, listed, reminded and sent to payroll like anyone else, and the chase list marks them. Each reminder to them says to look for a new invitation, which is sent once the reminder has gone and ends their earlier link. A reminder that's held up or dropped leaves their link alone.
- An invitation says what the site is for before it gives its link.
- An invitation, even one that follows a reminder, is given up at once if the relay answers its address with a plain 550, its text with a plain 552, or either with another code that calls it bad. After any other refusal, including a 550 to its text, it's sent again five minutes later. It's then tried at waits that grow to an hour, as it is while the relay is down, and given up after three days. Only the server's log shows that.
- An address that has been invited can't be invited afresh until that's withdrawn. "Send a new invitation" only replaces the link. Withdrawing also removes that person's starting point, and any mail that's waiting for them.
- One network address can ask for 600 password resets an hour. While someone's link is unused, they're mailed another at most every ten minutes.
- Without its mail settings, the server also refuses to correct an address, reset a password or import a roster that has a newcomer. The rest of the plan still runs.

### Addresses
- An address that mail can't be sent to is invalid wherever it's given. That includes one with % or ! before its @, with a hyphen at either end of a part of its domain, or whose domain has no ASCII spelling. If one is already saved, "Send a new invitation" is refused for it, and the chase list says "Can't be mailed", as People does unless they've left.
- An address is saved as it was typed, without spaces at either end. If an earlier release saved both spellings of a domain, they stay two accounts, and a sign-in, a reset or a roster's row goes to the one that's spelled that way.
- An address can be corrected under People at any time, to one that could be invited, which rules out the one that they already have. Their earlier links end, and a new invitation goes to the new address.
- A reminder or a notice that's waiting goes to the corrected address, even if the old one couldn't be mailed. One that the relay already has counts as sent, so it isn't repeated, and its 24 hours still apply.

### Rosters
- A row counts as blank if it has nothing under the headings that are read, so a row of salary totals is ignored. But one that has an @ in it, and more cells than the headings, is a person's.
- A heading that's read and appears twice is a fault, and so is a yes under Paused when there's no Percent column. If the headings are wrong, the rows aren't checked. Nor are any after the 5,000th person's.
- An import invites each new address as an employee. Anyone who is already here, even if only invited or marked as having left, keeps their name, role and account, and gets no mail. People who aren't in the file are untouched.
- An import is refused, and previewed afresh, if whom it would invite or any starting point that it would set or replace has changed. Someone's accepting their invitation, or a change of name or role, doesn't stop it.
- A Percent column sets where each person in the file starts, even someone who has left. Once it's too late for that, Percent and Paused can't be faulty, and the preview says that they're ignored.
- Starting outside the plan is the same as having no starting point. People has a column for starting points if anyone has one, until the first period opens. An employee's own screen shows theirs until it closes.
