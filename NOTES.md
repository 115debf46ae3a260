# Notes

## Open questions
There are none.

## Rules that always hold
### Who may see and do what
- A visitor can only sign in or reset a password. Nobody joins without an invitation.
- An employee sees the periods' terms and their own choices, and nothing about anyone else's. An administrator sees everyone's, since the list and payroll need them.
- Only the administrators and I can see my starting point.
- My answer can only be given, changed or taken back from my own account, and never from an administrator's. Administrators are trusted not to sign up as me before I do, by correcting my address to one of theirs.
- Whatever I type as my paycheck, my answer is the one that I chose.
- Only an administrator opens, extends or cancels a period, sees the lists, sends reminders, manages people, and previews or imports a roster. They take part in the plan like any employee.

### Percentages
- Nobody sets aside more than the period's limit, whether they chose the percentage or it was carried forward.
- Whoever has money deducted for a period has at least its minimum deducted.
- My percentage never rises by itself, even to meet a minimum. If a limit cut it, it stays cut when the limit goes back up.
- If I do nothing, my percentage carries forward, unless it's under the period's minimum, the period requires fresh answers or I've left the company. Then it stops.
- If I'm under the minimum, silence stops my contribution, and I'm told so and chased. I may still pause, if I could otherwise.
- If I'm not in the plan, doing nothing never puts me in it.
- A pause lasts exactly one period, so I can't pause two in a row.
- I'm only counted as having left the company if an administrator has shut my account.
- What I'm told will happen if I do nothing is what happens, even after an upgrade. A tab from an earlier release shows the outcomes that a reload would, or else says that it's out of date and shows no new ones.

### Periods
- No answer is taken once the deadline has come, even from a screen that was already open.
- One period is open at a time.
- A period's minimum, its limit, and whether it requires fresh answers, never change once it has opened. Its deadline can only move later.
- Nothing about a closed period ever changes, except that it shows each person's current name and address.
- A period that anyone has answered can't be canceled.
- Payroll gets each person's final result exactly once.

### Chasing
- I'm listed and reminded only if I haven't answered, and my contribution would drop or stop because of that.
- If I was mailed what my silence would mean, and that period is canceled, I'm told so, unless I've left the company, my invitation has been withdrawn, or I've since been reminded about a later period.
- Nobody is told of a cancellation that didn't happen, or of a period that they weren't mailed about.

### Addresses
- Any address that's accepted can be mailed, though one with an accent before the @ needs a relay that offers SMTPUTF8. Once its owner has signed up, they can sign in with it on the page.
- A domain's two spellings, such as müller.example and xn--mller-kva.example, are one address. No second account is made under the other.
- Only an administrator corrects an address, and only of someone who hasn't signed up and hasn't left. Once I've signed up, nobody can change mine.
- Correcting an address changes nobody's name, role, starting point, percentage, answer, reminders or result.

### Rosters
- An import does everything that its preview showed and nothing else, or it does nothing. A preview saves nothing and mails nobody.
- While a period is open, and once one has closed, no roster changes anyone's percentage.
- The first period treats a starting point exactly as last period's result. It's neither an answer nor a past period.
- A roster's other columns are never stored.
- An invitation can't be withdrawn while its owner has a part in an open or closed period.

## Other rules that people will notice
- Percentages are whole numbers. A limit is from 1% to 100%, and a minimum is from 1% up to the limit.
- The minimum's field begins with the last period's, canceled ones aside. It's 1% if it's left blank, and for periods that were saved before there were minimums.
- A minimum above 1% is given with the limit when a period is opened, on its page, in the list of periods and in an employee's past periods. An employee's form always gives the range, or one figure if its ends are the same.
- Someone who is stopped by a minimum is out of the plan, and stays out if the minimum comes down again. The reason that they and payroll are given is "Under the minimum", unless fresh answers were required anyway. Their form's percentage begins blank.
- Someone who pauses under the minimum keeps their percentage. It only restarts if the next period's minimum allows it. Otherwise they're chased then, and silence stops it.
- Only someone who contributed in the last period can pause. Someone who leaves the plan can join again in any later period.
- A lower limit reaches someone who is paused. If they pause at 10% in a period whose limit is 6%, they come back at 6%. The form says so before they pause.
- If fresh answers are required after a pause, silence ends the pause and nothing restarts, so they're out of the plan. They're listed and chased, like anyone else who would stop.
- Someone whose pause is ending at the percentage that they kept isn't chased. Their own screen says that it will restart.
- The paycheck field is optional, and is never sent or stored. It takes an amount such as 2,450.50, or 2450,50 if the browser's language writes it so, with one $, £ or € before or after it and spaces at either end. Any other text gets a hint and no estimate.
- An answer can be changed or taken back until the deadline. Taking it back is the same as never having replied.
- A deadline is at most 90 days away when it's set.
- A mistake in an open period's terms can only be put right by canceling it. So the form shows a forecast, and asks before it opens a period.
- If the server is down at the deadline, or its clock runs fast, the period still closes for good. Silence takes effect for those who couldn't answer.
- After any upgrade that changes the page, an open tab asks to be reloaded as soon as it next asks about a period or an enrollment. Until it's reloaded it may keep what it last showed.
- The app doesn't announce that a period has opened. Telling those who might want to join is left to the company.
- Marking someone as having left the company signs them out and stops their contribution, from the open period or else the next. Undoing that before the deadline restores their percentage and their answer.
- Within a period, nobody is reminded within 24 hours of when their last reminder was asked for, or of when it went. One that the mail relay can't take, or refuses, is tried again every few minutes. It's only dropped if they reply or leave the company, if the period closes or is canceled, or if a newer one takes its place.
- A reminder goes out by itself two days before the deadline, or halfway to one that's less than four days off. Extending the deadline sets a new one. Someone who is only affected after it, by taking back an answer or being marked as working here again, is listed, but only mailed if an administrator presses Remind.
- When a period is canceled, everyone to whom a reminder about it has gone gets one notice, however many reminders they had. It names the period and says when it was canceled, that the reminder no longer holds, that their contribution may now carry on, and where to check. Its subject has no percentage, so it leaves out the period's name.
- If a reminder is being sent as its period is canceled, the notice waits for the relay's answer, and goes unless that's a refusal. If a crash or a disconnect loses the answer, the reminder is taken to have gone, since the relay had all of it.
- The dialog that asks before canceling says how many people will be told, if any will. That counts anyone whose reminder is being sent just then.
- A notice isn't a reminder. The 24 hours don't hold it back, it holds back no reminder, and the list never shows it.
- A notice outlasts a restart, and is tried for as long as the relay is down or refuses it. It's only dropped if they leave the company, if their invitation is withdrawn, or if the relay accepts a reminder to them about a later period first. Being marked as working here again doesn't bring back one that was dropped.
- Results are final once the server has saved the period's closing, which is normally a moment after the deadline. Until then the screens still show the period as open, though answers are refused, and so is the payroll file.
- An address that has been invited can't be invited afresh until that's withdrawn. "Send a new invitation" only replaces the link.
- An address that mail can't be sent to is invalid, in a roster, an invitation and ADMIN_EMAIL. That includes one with % or ! before its @, with a hyphen at either end of a part of its domain, or whose domain has no ASCII spelling.
- If such an address is already saved, the chase list says "Can't be mailed", and so does People unless they've left. "Send a new invitation" is refused for it.
- An address is saved as it was typed, without spaces at either end, and either spelling of its domain signs in. If an earlier release saved both, they stay two accounts, and a sign-in, a reset or a roster's row goes to the one that's spelled that way.
- Only an administrator changes a name, since payroll goes by them.
- An address can be corrected under People at any time, to one that could be invited. That rules out the one that they already have, in any case or spelling. Their earlier links end, and a new invitation goes to the new address.
- A reminder or a notice that's waiting goes to the corrected address, even if the old one couldn't be mailed. One that the relay already has counts as sent, so it isn't repeated, and its 24 hours still apply.
- One network address can ask for 600 password resets an hour. While someone's link is unused, they're mailed another at most every ten minutes.
- A roster's 5 MB is 5,000,000 bytes. A row counts as blank if it has nothing under the headings that are read, so a row of salary totals is ignored. But one that has an @ in it, and more cells than the headings, is a person's.
- These are faults too: a heading that's read and appears twice, and a yes under Paused when there's no Percent column.
- If a roster's headings are wrong, its rows aren't checked. Nor are any after the 5,000th person's.
- An import invites each new address as an employee. Anyone who is already here, even if only invited or marked as having left, keeps their name, role and account, and gets no mail. People who aren't in the file are untouched.
- An import is refused, and previewed afresh, if whom it would invite or any starting point that it would set or replace has changed. Someone's accepting their invitation, or a change of name or role, doesn't stop it.
- While there's no period, canceled ones aside, a roster with a Percent column sets where each person in it starts, even someone who has left. Afterward Percent and Paused are ignored, even if they're faulty, and the preview says so.
- Starting outside the plan is the same as having no starting point. People has a column for starting points if anyone has one, until the first period opens. An employee's own screen shows theirs until it closes.
- Someone who hasn't accepted their invitation is carried forward, listed, reminded and sent to payroll like anyone else, and can be marked as having left. The chase list marks them as not signed up. Being marked as having left ends their link, so if that's undone they need a new invitation.
- Each reminder to them says to look for a new invitation, which is sent once the reminder has gone and ends their earlier link. A reminder that's held up or dropped leaves their link alone.
- Withdrawing an invitation also removes that person's starting point, and any mail that's waiting for them.
- An invitation, even one that follows a reminder, is given up at once only if the relay's codes say that the address or the message is bad, as with a plain 550 to the address or a plain 552 to the message, or if it needs SMTPUTF8 and the relay has none. After any other refusal, such as a 550 once the relay has taken all of it, it's sent again five minutes later. It's then tried at waits that grow to an hour, as it is while the relay is down, and given up after three days. Only the server's log shows that, and the next reminder or "Send a new invitation" replaces it.
- An invitation says what the site is for before it gives its link.
