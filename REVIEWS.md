# Reviews

## January 9, 2027, at 16d9186
Three small bugs. None breaks SPEC.md's rules on percentages, pauses, deadlines or privacy.

**Tried on the built server, with a local relay:** a stranger and an employee on the administrators' lists and payroll's file; an answer with forged terms, four at once, and one after the deadline; restarts, also with other values of ADMIN_EMAIL; 18 odd rosters, and some 40 odd addresses and names; and reminders and notices for up to 5,000 people, with up to half of the addresses refused.

**Tried in scenes:** a minimum together with pauses and a lower limit; odd text as a percentage; lost, late and repeated requests; tabs left open through a deadline, a cancellation or a change of user; expired invitations; a deadline in the hour that the clocks skip; and the gaps under "For the owner to decide". Repeated mail after a crash, and a damaged store, weren't tried.

### Bugs, worst first
**1. An address that the app can never mail is accepted, and its reminder shows as waiting for good.**
- Input: import `Name,Email,Percent` and `Cy,cy@example-.com,2`. Open a period from 3% to 6%, and press Remind, with a relay that takes everything. `di%hq@example.com` and `flo!x@example.com` do the same, and "Invite someone" accepts `gus@-example.com`.
- Right: the address is refused as invalid, or else it's mailed. NOTES.md says that a reminder is tried again until it goes, and is only dropped for a reply, a departure, the period's end or a newer reminder.
- Seen: the preview has no fault, and People lists Cy as invited. The relay never gets the invitation or the reminder, and only the server's log says so ("gave up … after 1 tries … bad address"). Five days later the chase list still says "Waiting to send". Payroll has Cy going from 2 to 0, unwarned.

**2. An open form keeps a starting point that has since been corrected.**
- Input: Ann starts at 10%. Spring opens at 15%, and she opens her page, types nothing and leaves the tab in the background. Spring is canceled, a roster corrects her to 4%, and Spring opens again at 15%. She returns to the tab.
- Right: "Percent of pay" has 4, as it does in a new tab. She never typed 10, and it's no longer her percentage.
- Seen: the card says "You keep setting aside 4% of your pay.", and the field beside it has 10. The first press of "Send my answer" is stopped with "this has changed since you opened it", and leaves the 10. The second saves 10%.

**3. Typing 0 isn't said to be under the minimum.**
- Input: in a period from 3% to 6%, enter a paycheck of 2000, and type 0 as the percentage. 2.5 does the same.
- Right: it says that's under the minimum, as the ticket asks, and as it does for 2.
- Seen: "Add your paycheck for an estimate.", though the paycheck is there. Sending it is refused with "Enter a whole percentage from 3 to 6.", so nothing wrong is saved.

### For the owner to decide
Each of these was seen. README.md or NOTES.md allows it, but it could hurt someone.
1. **A comma without quotes can still move a figure under Percent,** if the row's last cell is blank. With the headings `Name,Email,Salary,Percent,Notes`, the row `Ann,ann@example.com,52,000,10,` starts Ann outside the plan, and `Bo,bo@example.com,48,050,,` starts Bo at 50%. Each row has a cell too many, but no fault is reported. The preview does show those figures. Once they were confirmed and a period at 15% had closed, payroll had no line for Ann, and deducted 15% from Bo, who was never in the plan.
2. **A mistyped address can't be put right once the first period opens.** Ed, at 8% under `ed@exmaple.com`, can't be withdrawn. Invited again at his real address, he isn't in the plan, and chooses 5%. Payroll then has two lines for Ed, at 8 and 5, unless someone thinks to mark the first as having left.
3. **One answer makes a mistyped minimum final.** With 13 typed for 3, a single "Stay out of the plan" blocks canceling. Everyone under 13% then has to go up to it, pause or drop out.
4. **Someone can be cut or stopped with no reminder.** Bo went from 4% to 0 unmailed when the server was down from before the last reminder until after the deadline, when its clock jumped past the deadline and back, and when he took back his answer after the last reminder. It's the same if the relay refuses his mail throughout, and the closed period's page doesn't show who was never reached.
5. **Someone who was told that they'd stop can carry on, unwarned.** Bo reads "Your 4% contribution stops." on his screen, and stays silent. The period is canceled before any reminder, and opened again with no minimum. He gets no mail, and 4% is deducted. It's the same if he was reminded, but was marked as having left by mistake at the time of the cancellation.
6. **Someone whose invitation was refused or has expired can have money taken with no way in.** Cy is imported as paused at 8%, and the relay refuses the invitation. People says "Invited". Cy isn't chased, so gets no new one, and restarts at 8%. "Forgot your password?" mails nothing once an invitation has expired.
7. **A pause and a minimum can together put someone out of the plan** (see NOTES.md's open question). Bo, at 4% under a minimum of 5%, is offered a pause with "You restart at 4% in the next period, unless…". The next period's form begins with the same minimum, so he's stopped then. Ann, at 10%, pauses under a limit of 6%, and is stopped by the next period's minimum of 7%. Both are chased first.
8. **Someone who is marked as having left just after a deadline stays in that period's payroll file,** at their full percentage and as "Carried forward".
