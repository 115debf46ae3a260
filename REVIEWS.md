# Reviews

## January 9, 2027, at 16d9186
Three small bugs. None breaks SPEC.md's rules on percentages, pauses, deadlines or privacy.

**Tried on the built server, with a local relay:** a stranger and an employee on the administrators' lists and payroll's file; an answer with forged terms, four at once, and one after the deadline; restarts, also with other values of ADMIN_EMAIL; 18 odd rosters, and some 40 odd addresses and names; and reminders and notices for up to 5,000 people, with up to half of the addresses refused.

**Tried in scenes:** a minimum together with pauses and a lower limit; odd text as a percentage; lost, late and repeated requests; tabs left open through a deadline, a cancellation or a change of user; expired invitations; a deadline in the hour that the clocks skip; and the gaps under "For the owner to decide". Repeated mail after a crash, and a damaged store, weren't tried.

### Bugs, worst first
**1. An address that the app can never mail is accepted, and its reminder shows as waiting for good.**
- Input: import `Name,Email,Percent` and `Cy,cy@example-.com,2`. Open a period from 3% to 6%, and press Remind, with a relay that takes everything. `di%hq@example.com` and `flo!x@example.com` do the same, and "Invite someone" accepts `gus@-example.com`.
- Right: the address is refused as invalid, or else it's mailed. NOTES.md says that a reminder is tried again until it goes, and is only dropped for a reply, a departure, the period's end or a newer reminder.
- Seen: the preview has no fault, and People lists Cy as invited. The relay never gets the invitation or the reminder, and only the server's log says so ("gave up … after 1 tries … bad address"). Five days later the chase list still says "Waiting to send". Payroll has Cy going from 2 to 0, unwarned.

**2. An open form keeps a starting point that has since been corrected.**
- Input: Ann starts at 10%. Spring opens at 15%, and she opens her page, types nothing and leaves the tab in the background. Spring is canceled, a roster corrects her to 4%, and Spring opens again at 15%. She returns to the tab.
- Right: "Percent of pay" has 4, as it does in a new tab. She never typed 10, and it's no longer her percentage.
- Seen: the card says "You keep setting aside 4% of your pay.", and the field beside it has 10. The first press of "Send my answer" is stopped with "this has changed since you opened it", and leaves the 10. The second saves 10%.

**3. Typing 0 isn't said to be under the minimum.**
- Input: in a period from 3% to 6%, enter a paycheck of 2000, and type 0 as the percentage. 2.5 does the same.
- Right: it says that's under the minimum, as the ticket asks, and as it does for 2.
- Seen: "Add your paycheck for an estimate.", though the paycheck is there. Sending it is refused with "Enter a whole percentage from 3 to 6.", so nothing wrong is saved.

### For the owner to decide
Each of these was seen. README.md or NOTES.md allows it, but it could hurt someone.
1. **A comma without quotes can still move a figure under Percent,** if the row's last cell is blank. With the headings `Name,Email,Salary,Percent,Notes`, the row `Ann,ann@example.com,52,000,10,` starts Ann outside the plan, and `Bo,bo@example.com,48,050,,` starts Bo at 50%. Each row has a cell too many, but no fault is reported. The preview does show those figures. Once they were confirmed and a period at 15% had closed, payroll had no line for Ann, and deducted 15% from Bo, who was never in the plan.
2. **A mistyped address can't be put right once the first period opens.** Ed, at 8% under `ed@exmaple.com`, can't be withdrawn. Invited again at his real address, he isn't in the plan, and chooses 5%. Payroll then has two lines for Ed, at 8 and 5, unless someone thinks to mark the first as having left.
3. **One answer makes a mistyped minimum final.** With 13 typed for 3, a single "Stay out of the plan" blocks canceling. Everyone under 13% then has to go up to it, pause or drop out.
4. **Someone can be cut or stopped with no reminder.** Bo went from 4% to 0 unmailed when the server was down from before the last reminder until after the deadline, when its clock jumped past the deadline and back, and when he took back his answer after the last reminder. It's the same if the relay refuses his mail throughout, and the closed period's page doesn't show who was never reached.
5. **Someone who was told that they'd stop can carry on, unwarned.** Bo reads "Your 4% contribution stops." on his screen, and stays silent. The period is canceled before any reminder, and opened again with no minimum. He gets no mail, and 4% is deducted. It's the same if he was reminded, but was marked as having left by mistake at the time of the cancellation.
6. **Someone whose invitation was refused or has expired can have money taken with no way in.** Cy is imported as paused at 8%, and the relay refuses the invitation. People says "Invited". Cy isn't chased, so gets no new one, and restarts at 8%. "Forgot your password?" mails nothing once an invitation has expired.
7. **A pause and a minimum can together put someone out of the plan** (see NOTES.md's open question). Bo, at 4% under a minimum of 5%, is offered a pause with "You restart at 4% in the next period, unless…". The next period's form begins with the same minimum, so he's stopped then. Ann, at 10%, pauses under a limit of 6%, and is stopped by the next period's minimum of 7%. Both are chased first.
8. **Someone who is marked as having left just after a deadline stays in that period's payroll file,** at their full percentage and as "Carried forward".

## January 9, 2027, a second look, at 6075d29
Two more bugs. The code hasn't changed since the review above, so its findings stand, and aren't repeated here.

**Tried in Chromium 156, against the built server:** signing in with accented and mixed-case addresses; unsent choices after a reload, Back or a closed tab; a phone's width; deadlines in several time zones; a tab left open through a demotion, an outage of 70 seconds, and the upgrade from the release before minimums; and choosing a corrected roster again. No other browser was tried.

**Tried on the built server, with a local relay:** a crash as reminders go; a relay that takes 100 seconds to answer, puts off each first try or hangs up; leaving, signing up and being withdrawn while a reminder is being sent; two administrators demoting each other at once; some 30 rosters with stray quotes, short rows or odd addresses; names that look like formulas in payroll's file; a second server on the same data; going back a release; and a store that's cut short, changed or missing. A damaged store was refused, except that a cut can pass for a crash: the server then starts without the last changes, and says so in its log. Backups and a full disk weren't tried.

### Bugs, worst first
**1. Someone whose address has an accent is enrolled, but can never sign in.**
- Input: import this roster, and have each person choose a password by their invitation. Open a period, and sign in on the page, in Chromium.

      Name,Email,Percent
      José,josé@example.com,10
      Jo,jo@müller.example,8

- Right: both sign in, or else the roster refuses their addresses. SPEC.md has employees choose a percentage, pause or leave, and these two have money taken with no way to do any of that.
- Seen: the preview has no fault, both invitations arrive, both are told "Your password has been set.", and People calls them Active. José's sign-in is stopped with "A part followed by '@' should not contain the symbol 'é'.", and Jo's gets "Those details don't match an account." "Forgot your password?" mails neither. The same details are accepted when they're sent straight to the server. Payroll carries them forward at 10 and 8.
- The obvious remedy makes it worse. "Invite someone" accepts `jo@müller.example` again, though it has an account, and adds `jo@xn--mller-kva.example`. Jo can sign in to that one, is told "You stay out of the plan.", and chooses 5%. Payroll then has two lines for Jo, at 8 and 5.

**2. A tab that was open before the upgrade to minimums says the opposite of what silence will do.**
- Input: run the release at fdb30a2, with Ann starting at 2%. She opens her page, and an administrator opens Periods. Stop the server, and start today's on the same data. From elsewhere, open Spring from 3% to 6%. Neither tab is reloaded.
- Right: Ann's tab says "Your 2% contribution stops.", as it does after a reload, or else that it's out of date. NOTES.md says "What I'm told will happen if I do nothing is what happens."
- Seen: her tab shows Spring by itself, with "You keep setting aside 2% of your pay." and "If that suits you, there's nothing to do. We won't chase you." After the deadline it gives her result as 2%, "Carried forward", while payroll has 0, "Under the minimum". The administrator follows "See who to chase", and reads "There's nobody to chase. Silence won't drop or stop anyone's contribution." That tab's final results have Ann at 2% too. A tab that was asleep through the upgrade does the same as Ann's. Only sending an answer brought "This page is out of date. Please reload it." Her automatic reminder did go, and was right.

### For the owner to decide
Each of these was seen. README.md or NOTES.md allows it, but it could hurt someone.
1. **Two stray quotes in an ignored column drop people from a roster, with no fault.** Under `Name,Email,Percent,Notes`, the rows `Flo,flo@example.com,6,"` and `Gus,gus@example.com,7,"` have ditto marks as their notes. The preview has Flo and not Gus. With `"on leave` in one row's notes and `27"` in a later one's, every row after the first, up to and including the second, goes missing. That's valid CSV, but only the preview's count would show it in a long roster, and starting points can't be added once a period is open.
2. **A heading that's nearly Paused is ignored without a word.** With `Name,Email,Percent,Paused?`, the row `Ed,ed@example.com,5,yes` is previewed as contributing 5%. Payroll would be told that he paid 5% last period, and he could pause twice in a row. A missing Percent column gets a notice, but this doesn't.
3. **A relay that keeps hanging up floods people.** README.md warns of two reminders close together. When the relay took each whole reminder and hung up without answering, it got nine for Ann in under five minutes, each under a new message id, and her reminder still counted as unsent. Bo, who hadn't signed up, got nine invitations as well, each of which ends the one before.
4. **Enter in "Your paycheck" sends the answer.** Bo, at 4%, types 6 and a paycheck to see the estimate, and presses Enter. His answer is saved as 6%. The page says so and he can take it back, but the hint beside the field is "It isn't sent or saved."
