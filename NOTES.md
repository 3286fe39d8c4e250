# Notes

## Open questions
- Should a site that has an officer's reason on it be removable? A client can still remove one that has no requests or statements. Its reasons go with it, so the same farm can then be added as a first list.

## Rules that must always hold

### Who may do what
| | A visitor | A client | An officer |
|-|-|-|-|
| Crossings and closures | Nothing | Reads them | Adds and corrects them |
| Sites and their routes | Nothing | Sees and lists their own | Sees all, and approves or returns them |
| Requests | Nothing | Makes and cancels their own | Sees all, and issues or declines them |
| Statements | Confirms one by its code | Reads their own | Reads all |

Anyone can join, as a client. An admin is an officer who also gives out roles.

Only officers are ever sent another person's email address, or what a waiting change to a site's routes would do.

### Counting the hours
- My site counts as cut off only while it has an approved route in use, and every such route has at least one closed crossing, and then it always does.
- A route has no effect on the hours of a day when it wasn't in use.
- On a day with no approved route in use, a site is never cut off, and no statement is issued for that day.
- No minute is counted twice, however the closures overlap.
- Routes that no officer has approved count for nothing, and a site with no approved routes is never cut off.
- A closure that was withdrawn counts for nothing.
- Time outside the days that were asked for is never added to the total.
- A "before" or "after" line never takes in a minute when the site had a road out, or had no route in use.
- Apart from statements that were issued before this rule, no time line shows a route or a crossing as open for a minute when it was in use and closed.

### The records
- Only officers can add or change a crossing or a closure.
- A closure ends after it begins, and isn't recorded before it has ended.
- A closure is never erased. Each earlier version of it is kept, with who changed it and why.

### Sites
- No other client can see my sites, my requests or my statements, or change them.
- Only I can change what's listed for my site, and only an officer can approve it.
- A route is saved with every crossing that its form shows, or the form isn't sent.
- An officer approves exactly the list that they were shown, including its dates.
- Each reason for withdrawing an approval, or for sending a list back, stays on the site's screen until a list is next approved, whatever the client sends meanwhile.
- Nobody approves their own routes, or issues their own statement.

### Statements
- An issued statement never changes, whatever dates are approved later, and is never removed. A warning goes beside it, and never in it.
- If the records no longer give one of a statement's "before" or "after" lines, whoever opens or checks it is warned.
- A statement is issued by an officer, for the site and the days that the client asked for, and says what the records said at that moment.
- An officer issues exactly the periods, "before" and "after" lines, routes and closures that they were shown.
- No statement rests on a closure that its own client recorded or corrected, unless the officer who issues it was shown that.
- A request is answered once, so it never gets two statements.
- No two statements have the same number.

## Other rules
- Every time is Oman's (UTC+4), to the minute, whatever the device's clock says. A crossing is closed from the minute that it closed up to, but not including, the minute that it reopened. Records begin in 2000.
- A closure is recorded afterward, with both of its times, so no crossing can be recorded as still closed. The officer who issues a statement decides whether the records for its days, and for any "before" or "after" line, are complete.
- A statement covers whole days, including the first and the last, and can be requested once the last has ended. It may say that the site wasn't cut off at all.
- If a site was cut off on both sides of the midnight that begins the days, a "before" line under the table of periods says when that unbroken period began, however long ago. An "after" line does the same for the midnight that ends them. They go by the routes in use on each day, even one that isn't printed, so they stop at a day with no route.
- Those lines are plain sentences on a waiting request, a statement and the check page, and not on a site's screen. They're saved when a statement is issued, so one from before there were such lines never gets any.
- The same days may get more than one statement. Each has its own number and code, and none mentions the others.
- Statements are numbered in one series, so a client can tell how many were issued to others between two of their own. The ids in addresses begin with a counter too. Neither says whose the others are, or what's in them.
- If a closure is corrected after a statement was issued, the statement stands as it was. Wherever it's listed or opened, the app says that the log now gives other times for its days, by the routes and dates that it was issued with, even if their total is the same, and the client can request another.
- A statement is flagged for its lines exactly when its site has an approval, and the log and approved routes, as they are now, give another time or none for a "before" or "after" line that it has. A line that it was issued without raises no flag. The warning goes with the others, and lists mark it "Time before or after changed".
- Each warning that's above a statement on the screen is printed too, at the top of the first sheet and outside the statement. On paper they're headed "Since this statement was issued", and stand out in black and white. The statement begins on that same sheet.
- Someone with no account can confirm a statement by the check code that's printed on it. They're shown its number, time of issue, client, site, place, days, periods and "before" and "after" lines, and whether it's flagged for its periods, its routes or its lines, but not its routes or its purpose.
- An officer who has a site may record closures on its routes, and they count. Any officer who opens a waiting request is warned of each closure that its client recorded or ever corrected, even if someone else has corrected it since, or the client is no longer an officer. That's only for closures that aren't withdrawn, and cover at least a minute of the requested days, or of the time in a "before" or "after" line, when an approved route over their crossing was in use.
- That warning lists each closure once, earliest first, with its crossing, its times and a link to its history. The question before issuing says how many there are. The officer may still issue, but is refused if the list has changed since they saw it. None of this is on the statement or the check page.
- A client's name is what they typed when they joined. Two accounts may share it, and it can't be changed. On a site's screen and a waiting request's, an officer sees the account's confirmed email address beside it. The address isn't on a statement or the check page.
- Closures up to 12 hours apart are shown as one flood, going by just the parts of them when a route over their crossing was in use. On a site's screen, a flood in the first 12 hours of the chosen range says that it may have begun earlier, and its statement is only offered in a longer range.
- A time line covers no time outside the days that were asked for, or the chosen range on a site's screen. It draws all that was closed in the time that it covers, even if that belongs to another flood. A flood's own hours leave that out, and a site's screen says so.
- A statement that was issued before those rules keeps the time lines that it had, which can run past its days and leave another flood blank. It gets no warning for that.
- A statement is listed under the site name that's printed on it, whatever the site is called now.
- A route can have a first day, a last day, both or neither, and is in use on those whole days and all between. A blank sets no limit, and a date may be in the future. A date before 2000, or a last day before the first, is refused with the route's name.
- Dates are part of the list, so they count once they're approved, and are shown wherever its routes are listed. The form says that a road that has gone should get a last day, and not be removed.
- A period that runs across a change of routes at midnight is one period.
- A closure appears with a site's hours only if it covers a minute of the days in question when a route over its crossing was in use. A time line marks when a route wasn't in use, in a way that shows in black and white, and draws none of that route's closures there.
- A list may leave days with no route. A request that includes one is refused, naming the first. If a later approval leaves a waiting request with one, its screen names that day, and it can be declined or cancelled but not issued.
- A statement prints just the routes that were in use on at least one of its days, with their dates, and when the list was approved. If that list has any dates, the statement speaks of the routes "in use". Otherwise it's worded as statements were before routes had dates.
- A statement is flagged for changed routes exactly when its site has no approval, or when, on one of its own days, the approved routes in use have other sets of crossings than it used for that day. Two routes over the same crossings count as one.
- While a change to an approved list waits, any officer, even the site's own client, sees beside it how much time cut off it would add and how much it would take away, over all the records. They also get a link to each of the site's statements that it would newly flag for changed routes or for its lines, each listed once, or are told that it would do none of these. That's advice, and doesn't stop an approval. There's none for a first list, or for one that's sent after an approval was withdrawn.
- A site's name, kind and place are approved together with its routes. While a change to any of them waits, the last approved version is still used.
- While a route's crossing field holds any text but spaces, even a crossing's whole name, sending stops, and says at that field to pick the crossing from the list or clear the text. The form keeps all that was entered.
- A route may have no crossings. It's then always open, so its site is never cut off while it's in use.
- An officer can withdraw an approval. The site then has no hours, and gets no statement, until it's approved again. A change that's waiting is sent back too, with the same reason, and can't be approved until the client sends it again.
- Officers and the site's client see the reasons for withdrawing or sending back at the top of its screen, oldest first, with who gave each and when. They don't stop an approval. Going back to the list that's already approved needs no officer, so it doesn't clear them.
- Closures of one crossing may overlap, but one with exactly the same times is refused as a duplicate.
- Two crossings can't have the same name, even with other capitals, extra spaces or characters that aren't drawn. A crossing can be renamed, but not removed.
- A client can remove a site that has no requests or statements. Cancelling a request removes it.
- A client is mailed a link whenever an officer decides on their routes or their request. The mail has no details.
- A client can have 50 sites. A site can have 12 routes, counting those that have ended, of up to 20 crossings each, and 10 requests waiting.
