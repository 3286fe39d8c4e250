# Notes

## Rules that must always hold

### Who may do what
| | A visitor | A client | An officer |
|-|-|-|-|
| Crossings and closures | Nothing | Reads them | Adds and corrects them |
| Sites and their routes | Nothing | Sees and changes just their own | Sees all, and approves them or sends them back |
| Requests | Nothing | Sees, makes and cancels just their own | Sees all, and issues or declines them |
| Statements | Confirms one by its code | Reads just their own | Reads all |

- An admin is an officer too, and an officer may have sites of their own. Nobody approves their own routes, or answers their own request.
- Only officers are ever sent another person's email address, or what a waiting change to a site's routes would do.

### Counting the hours
- A site is cut off exactly while it has an approved route in use, and every such route has a closed crossing. So a route that isn't approved, or isn't in use on that day, counts for nothing. So does a withdrawn closure.
- No minute is counted twice, and none outside the days that were asked for is added to the total.
- A "before" or "after" line never takes in a minute when the site had a road out, or had no route in use.
- No time line shows a route or a crossing as open for a minute when it was in use and closed, apart from those of older statements (see Time lines).

### Closures and sites
- A closure ends after it begins, and isn't recorded before it has ended.
- A closure is never erased. Each earlier version of it is kept, with who changed it and why.
- A route is saved with every crossing that its form shows, or the form isn't sent.
- Only a site's client can change what's listed for it, and an officer approves exactly the list that they were shown, including its dates.
- Each reason for withdrawing an approval, or for sending a list back, stays on the site's screen until a list is next approved, whatever the client sends meanwhile. A site with no requests or statements can be removed, and its reasons go with it.

### Statements
- An issued statement never changes, and is never removed. A warning goes beside it, and never in it.
- If the records no longer give its periods, its routes or one of its "before" or "after" lines, whoever opens or checks it is warned.
- A statement is for the site and the days that the client asked for, each of which has an approved route in use. It says what the records said when it was issued.
- An officer issues exactly the periods, "before" and "after" lines, routes and closures that they were shown. No statement rests on a closure that its own client recorded or corrected, unless that officer was shown that too.
- A request is answered once, and no two statements have the same number.

## Other rules

### Times and closures
- Every time is Oman's (UTC+4), to the minute, whatever the device's clock says. Records begin in 2000.
- A crossing is closed from the minute that it closed up to, but not including, the minute that it reopened.
- Closures of one crossing may overlap, but one with exactly the same times is refused as a duplicate.
- Two crossings can't have the same name, even with other capitals, extra spaces or characters that aren't drawn. A crossing can be renamed, but not removed.

### Sites and routes
- A client can have 50 sites. A site can have 12 routes, counting those that have ended, of up to 20 crossings each, and 10 requests waiting.
- A site's name, kind, place, routes and their dates are approved together. While a change to any of them waits, the last approved version is still used.
- A route with no crossings is always open.
- A route can have a first day, a last day, both or neither, and is in use on those whole days and all between. A date may be in the future, but one before 2000, or a last day before the first, is refused with the route's name. Dates are shown wherever routes are listed, and the form says to give a road that has gone a last day, and not to remove it.
- A list may leave days with no route. A request that includes one is refused, naming the first. If a later approval leaves a waiting request with one, its screen names that day, and it can only be declined or cancelled.
- While a route's crossing field holds any text but spaces, even a crossing's whole name, sending stops, and says at that field to pick the crossing or clear the text. The form keeps all that was entered.
- While a change to an approved list waits, any officer sees how much time cut off it would add and how much it would take away, over all the records. They also get one link to each statement that would gain the warning about its routes or its lines. That's only advice, and there's none for a site with no approval.
- An officer can withdraw an approval. The site then has no hours, and gets no statement, until it's approved again. A change that's waiting is sent back too, and can't be approved until the client sends it again.
- The reasons for withdrawing or sending back are at the top of the site's screen, oldest first, with who gave each and when. They don't stop an approval. Going back to the list that's already approved needs no officer, so it doesn't clear them. The reason for declining a request is only on that request.

### Requests and statements
- A statement covers whole days, including the first and the last, and can be requested once the last has ended. It may say that the site wasn't cut off at all. A period that runs across a change of routes is one period.
- Cancelling a request removes it, and declining one doesn't.
- The same days may get more than one statement. Each has its own number and code, and none mentions the others.
- Statements are numbered in one series, and the ids in addresses begin with a counter. So a client can tell how many came between two of their own, but not whose they are.
- A statement prints just the routes that were in use on at least one of its days, and when the list was approved. It only speaks of routes "in use" if that list has any dates. It's listed under the site name that's printed on it, whatever the site is called now.
- If a site was cut off on both sides of the midnight that begins the days, a "before" line says when that unbroken period began, however long ago. An "after" line does the same for the midnight that ends them. They go by the routes in use on each day, even one that isn't printed. They're on a waiting request, a statement and the check page, but not a site's screen. A statement keeps just those that it was issued with.
- The check page shows a statement's number, time of issue, client, site, place, days, periods, lines and warnings, but not its routes or its purpose.
- Closures that an officer records on their own routes count. Any officer who opens a waiting request is warned of each that its client recorded or ever corrected, even if the client is no longer an officer. That's each closure in force that covers a minute of the days or their lines, when an approved route over its crossing was in use. They're listed once each, earliest first, with links to their histories, and the question before issuing counts them. The officer may still issue, unless the list has changed since they saw it. None of this is on the statement or the check page.

### Warnings on an issued statement
These come and go with the records, and are shown in this order.

| About | It's shown exactly when | Its mark in lists |
|-|-|-|
| The closures | The log now gives other periods for its days, by the routes and dates that it was issued with, even if the total is the same | "Log corrected since" |
| The routes | Its site has no approval, or on one of its days the approved routes in use have other sets of crossings. Two routes over the same crossings count as one | None |
| Its lines | Its site has an approval, and the log and those routes now give another time, or none, for a "before" or "after" line that it has | "Time before or after changed" |

- The statement's screen and its printout give the new total, and the check page isn't sent it.
- On paper the warnings are headed "Since this statement was issued", and stand out in black and white. The statement begins below them, on the same sheet.

### Time lines
- Closures up to 12 hours apart are shown as one flood, going by just the parts of them when a route over their crossing was in use. On a site's screen, a flood in the first 12 hours of the chosen range says that it may have begun earlier, and its statement is only offered in a longer range.
- A time line covers no time outside the days that were asked for, or the chosen range. It draws all that was closed in the time that it covers, even if that belongs to another flood. A flood's own hours leave that out, and a site's screen says so.
- A closure only appears with a site's hours if it covers a minute of the days when a route over its crossing was in use. Where a route wasn't in use, it's marked in a way that shows in black and white, and none of its closures is drawn.
- A statement from before time lines were exact keeps those that it had, with no warning. They can run past its days, and leave another flood blank.

### People
- A client's name is what they typed when they joined. Two accounts may share it, and it can't be changed. On a site's screen and a waiting request's, an officer sees the account's confirmed email address beside it. The address isn't on a statement or the check page.
- A client is mailed a link, with no details, whenever an officer decides on their routes or their request.
- A client whose account is disabled gets no such mail, and can't sign in. Their waiting requests can still be issued, and their statements checked.
