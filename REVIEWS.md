# Reviews

## 9 Jan 2027, at b4b99bf
I found two bugs, both in what a time line draws. No total, period, line or flag was wrong, and I found no leak or lost data.

### Bugs
Days are in 2026. Road crosses only Ford, and Track crosses only Gully. Neither has dates. I saw both bugs in Chromium, with the built server.

**1. A statement's time line runs past its days, and shows a road as open there when it was closed.**
- **Input.** Road is the only route. Ford was closed from 5 Apr 18:00 to 25 Apr 06:00. Request a statement for 10–15 Apr, and issue it.
- **Right answer.** The time line shows nothing of 9 or 16 Apr that the log contradicts. The ticket for the "before" and "after" lines says that the time lines "cover just the days that were asked for", and it was written so that a buyer wouldn't take it that the road opened at midnight.
- **What it did.** The time line runs from 9 Apr 00:00 to 17 Apr 00:00. Road, Ford and "No road out" are blank for all of 9 and 16 Apr, just as an open road is. So it shows the road reopening on 16 Apr at 00:00, right under "This site was still cut off after these days, until 25 Apr 2026, 06:00." The waiting request, the statement and its printout all have this.
- **It's said in words too.** Add Track, with Gully closed from 8 Apr 00:00 to 9 Apr 22:00. A statement for 10–16 Apr says that Track "Stayed open", on a time line that begins on 9 Apr at 00:00.

**2. A time line says that a route "Stayed open" through hours when the same statement says that the site was cut off.**
- **Input.** Road and Track are approved. Ford was closed from 1 Jun 06:00 to 4 Jun 02:00, and on 4 Jun from 16:00 to 23:00. Gully was closed on 4 Jun from 15:00 to 22:00. Request a statement for 1–4 Jun, and issue it.
- **Right answer.** Both routes were blocked on 4 Jun from 16:00 to 22:00, so no part of the statement shows either as open then. NOTES.md says that a statement "says what the records said at that moment".
- **What it did.** The total of 6 h and the table are right. But the first time line, "Closures of 1–4 Jun 2026", runs to 5 Jun 00:00, says that Track "Stayed open", and shows Road as open from 4 Jun 02:00 to its end. The next one shows both as blocked that evening. The waiting request has the same, and so does the site's screen, under "Flood of 1–4 Jun 2026" and "Never cut off".

### For the owner to decide
README.md or NOTES.md allows each of these, but they could hurt someone.
1. **The check page confirms a line that's known to be false.** This is the open question in NOTES.md. Ford is recorded as closed from 14 Apr 18:00 to 16 May 06:00, and a statement is issued for 15 Apr. An officer then corrects May to April. The statement and the check page still say "until 16 May 2026, 06:00", with no warning, so a client can show a buyer a month that never happened. There's no warning either if a later closure lengthens the period, or if a bridge is approved from the day after the statement's last.
2. **A line that stops at a day with no route reads as if the road opened.** Track is the only route, its last day is 16 Apr, and Gully was closed from 14 Apr 18:00 to 20 Apr 06:00. A statement for 15 Apr says "still cut off after these days, until 17 Apr 2026, 00:00", though nothing opened then.
3. **Lists don't show that a statement's routes have lost their approval.** After an approval is withdrawn, the list of statements still has just "Issued S-00001" and "24 h". The warning only comes when it's opened or checked.
4. **The rules about an officer's own site go by account, and anyone can join.** An officer who lists their farm under a second address can record its closures, approve it and issue its statement, with no warning.
5. **The largest statement is too slow to print.** With 12 routes of 20 crossings and 25 years of monthly floods, it took 17 seconds to draw, and Chromium hadn't made its PDF when I stopped it, over 7 minutes later. With three routes of four crossings, printing took 9 seconds.

### What I tried
- **The hours.** I compared 325 statements on 45 random sites with a separate count of each minute: their periods, lines and flags, the days that are refused, and the advice before approving. The sites had dated routes, and closures at midnight, of one minute, and of just 14 days or a minute more.
- **The server.** I sent each of those issues three times at once, asked for each statement as a visitor and as another client, and killed the server three times. I also tried inviting and joining over existing accounts, and calls after being demoted or disabled.
- **The page.** I tried two requests in a row, an impossible date, removing a route, a reload or Back in a form, sending an unchanged list again, and a change while an officer confirms or corrects. I also tried Arabic, blank and control characters, a register of over 100 crossings, a phone, and printing in dark mode.
- **Size.** With 72,000 closures and 3,000 statements, the calls that I timed each took 0.2 seconds or less.

## 9 Jan 2027, a second review, at b8ca122
I looked where the review above didn't, and found two more bugs, both in the page. The second is small. The code hasn't changed since that review, so its bugs are still open.

### Bugs
Days are in 2026. I saw both bugs in Chromium, with the built server.

**1. A crossing that's typed on a route, and not picked from the list, is dropped with no warning.**
- **Input.** Ford and Gully are in the register, and Gully was closed on 14 Apr from 06:00 to 18:00. A client adds a site with one route, Road. Under "Crossings on route 1" they pick Ford, and then type "Gully" in full. They press Tab, or go straight on, and press "Send for approval". The field still shows both names.
- **Right answer.** Road is saved with both crossings, or the form stops and says that Gully hasn't been picked. README.md says that a site's list is saved as it was typed. The form for a closure takes a name that's typed in full, and stops at any other text with "Choose one of the options."
- **What it did.** It saved Road with Ford alone, and gave no message. The only sign is that the next screen draws Road without Gully, and the officer can't know that it was meant. Once that's approved, the site gets 0 h for 14 Apr, and not 12 h.
- **A whole change can be lost.** On "Change routes" for an approved site, type "Gully" in the same way, and press "Send for approval". The page goes back to the site as if it had been sent, but nothing is saved, and nothing reaches an officer's desk.

**2. A client's name or site name can make the dates beside it read backward on an officer's screen.**
- **Input.** A client joins as "Zed", and names a site "Farm". Each name ends in the two unseen characters U+2069 and U+202E. The site is approved, and they request 12–19 Apr on 9 Jan 2027 at 07:21.
- **Right answer.** The request is listed as "Farm, 12–19 Apr 2026", and "Requested by Zed on 9 Jan 2027, 07:21". What a client types shouldn't change how the app's own words read.
- **What it did.** The site's list of statements has "Farm6202 rpA 91–21 ," and "Requested by Zed12:70 ,7202 naJ 9 no". The officers' desk is garbled in the same way. The statement itself is drawn correctly, and it's unlikely that anyone would type this by accident.

### For the owner to decide
README.md and NOTES.md don't rule these out, but they could hurt someone.
1. **An officer can take the warning off their own statement.** Ann's statement rests on a closure that another officer recorded. That closure is withdrawn as false, so the statement is flagged. Ann, who is an officer, records it again with the same times. The flag goes, the check page confirms the hours, and nobody is warned. Her own closures are only pointed out while a request waits.
2. **A client can erase the reason that their approval was withdrawn.** An officer withdraws it with "Leaves out the bridge". The client sends the same list again, unchanged. The next officer sees what looks like a first list, with no word of the withdrawal or its reason. Approving it also clears the warning about routes from the site's statements.
3. **Every client can read why a closure was corrected, and the officer isn't told so.** The form says "Clients can read this" under Source, but not under the reason just below it, or under the reason for withdrawing. I gave "Ann's farm at Amq disputed its statement" as a reason, and another client read it in the closure's history.
4. **A farm that's still cut off can't get a true statement.** Its only crossing closed on 1 Dec at 06:00, and hasn't reopened, so that can't be recorded. A statement for December then says that the records show no time cut off. If the officer records it up to this morning instead, it says "still cut off after these days, until 9 Jan 2027, 06:00", though nothing opened then.

### What I tried
Apart from the above, these lost nothing and gave no wrong answer.
- **Upgrades.** I issued statements with the releases at a9d1894, d45832c and 532b693, and started this one on their data. Each statement had the same words and bars, and no new flag. A tab that was left open from before couldn't issue.
- **Mail,** through a relay of my own. A full mailbox, an unknown address and a call that hung didn't hold up another client's mail. A notice that was waiting when the server was killed was sent afterward.
- **Accounts.** I opened a statement's link while signed out, used a reset link twice, ended a session with a form open and signed in as someone else, and pressed Back after signing out.
- **Lists and forms.** I tried searches, including Arabic ones, filters, sorting, impossible page numbers, 21 crossings on a route, a five-digit year, two tabs changing one site, Back while confirming, a statement left open through an outage, and a closure in an hour that the device's clock skips. Names had markup, unseen characters or 100 digits, and routes had dates in 9999 or the same id.
- **Printing several sheets.** Nothing was cut off. With seven routes of eight crossings, one sheet has only a heading, and the time line's scale is on the sheet after most of its bars.
- **The data folder.** A second server on it is refused. With its journal cut short, the server starts from what's left, and says so in its log.

One blemish: when someone who is signed in opens a site or a closure that isn't there, the page has two headers.
