# Notes

## Open questions
The brief doesn't settle these. Each has the answer that the app gives today.

1. **Which route list applies to an old flood?** The one that's approved now. Lists have no dates, so once a new road is approved, it counts for earlier floods too. A statement prints the list that it used, and when that was approved. So a road that's built after a flood takes away that flood's hours, and one that's dropped can add some. The alternative is for each approval to say which day it counts from.
2. **What if a closure is corrected after a statement was issued?** The statement stands as it was. Wherever it's listed or opened, the app says that the log now gives other times for its routes and days, even if their total is the same, and the client can request another. A printout has no such warning, even if it's made afterward, so its reader only learns of it by the check code.
3. **May someone with no account confirm a statement?** Yes, if they have the check code that's printed on it, since a statement is meant for a buyer or an employer. They're shown its number, time of issue, client, site, place, days and periods, and whether the log now gives other periods or its approved routes have changed, but not its routes or its purpose.
4. **Can a crossing be recorded as still closed?** No. Officers record a closure afterward, with both of its times. The officer who issues a statement decides whether the records for its days are complete.
5. **May a client tell how many statements the unit has issued to others?** Yes. Statements are numbered in one series, so the gap between two of a client's numbers counts those issued in between. The ids in addresses begin with a counter too. Neither says whose the others are, or what's in them.
6. **Who vouches for a client's name?** Nobody. It's what they typed when they joined, two accounts may share it, and it can't be changed. It's printed on statements, and an officer who approves or issues sees only that name. The alternative is to approve it with the routes, beside the email address.
7. **May an officer who has a site record closures on its routes?** Yes, and they count. Another officer has to issue the statement, but isn't told who recorded them. The alternative is to warn that officer, or to bar officers from having sites.
8. **Does withdrawing an approval also send back a change that's waiting?** Yes, with the same reason, even if the change mends the list. It leaves the desk, and can't be approved until the client sends it again. The alternative is to leave it waiting.
9. **May the same days get more than one statement?** Yes. Each has its own number and code, and none mentions the others, so a reader who adds two up may count a flood twice. The alternative is to tell the issuing officer, and the reader, of any that overlap.

## Rules that must always hold

### Who may do what
| | A visitor | A client | An officer |
|-|-|-|-|
| Crossings and closures | Nothing | Reads them | Adds and corrects them |
| Sites and their routes | Nothing | Sees and lists their own | Sees all, and approves or returns them |
| Requests | Nothing | Makes and cancels their own | Sees all, and issues or declines them |
| Statements | Confirms one by its code | Reads their own | Reads all |

Anyone can join, as a client. An admin is an officer who also gives out roles.

### Counting the hours
- My site counts as cut off only while every one of its approved routes has at least one closed crossing, and then it always does.
- No minute is counted twice, however the closures overlap.
- Routes that no officer has approved count for nothing, and a site with no approved routes is never cut off.
- A closure that was withdrawn counts for nothing.

### The records
- Only officers can add or change a crossing or a closure.
- A closure ends after it begins, and isn't recorded before it has ended.
- A closure is never erased. Each earlier version of it is kept, with who changed it and why.

### Sites
- No other client can see my sites, my requests or my statements, or change them.
- Only I can change what's listed for my site, and only an officer can approve it.
- An officer approves exactly the list that they were shown.
- Nobody approves their own routes, or issues their own statement.

### Statements
- An issued statement never changes, and is never removed.
- A statement is issued by an officer, for the site and the days that the client asked for, and says what the records said at that moment.
- An officer issues exactly the periods, routes and closures that they were shown.
- A request is answered once, so it never gets two statements.
- No two statements have the same number.

## Other rules
- Every time is Oman's (UTC+4), to the minute, whatever the device's clock says. A crossing is closed from the minute that it closed up to, but not including, the minute that it reopened. Records begin in 2000.
- A statement covers whole days, including the first and the last, and can be requested once the last has ended. It may say that the site wasn't cut off at all.
- Closures up to 12 hours apart are shown as one flood. On a site's screen, a flood in the first 12 hours of the chosen range says that it may have begun earlier, and its statement is only offered in a longer range.
- A statement is listed under the site name that's printed on it, whatever the site is called now.
- A site's name, kind and place are approved together with its routes. While a change to any of them waits, the last approved version is still used.
- A route may have no crossings. It's then always open, so its site is never cut off.
- An officer can withdraw an approval. The site then has no hours, and gets no statement, until it's approved again.
- Closures of one crossing may overlap, but one with exactly the same times is refused as a duplicate.
- Two crossings can't have the same name, even with other capitals, extra spaces or characters that aren't drawn. A crossing can be renamed, but not removed.
- A client can remove a site that has no requests or statements. Cancelling a request removes it.
- A client is mailed a link whenever an officer decides on their routes or their request. The mail has no details.
- A client can have 50 sites. A site can have 12 routes of up to 20 crossings each, and 10 requests waiting.
