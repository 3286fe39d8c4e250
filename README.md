# Hours We Were Cut Off

A flood unit's portal, which gives farms and work sites in Oman a statement of the hours when flooded wadi crossings left them with no road out.

- **Officers** keep a register of crossings, record afterward when each closed and reopened, approve clients' routes, and issue statements. They see a client's email address and what a change to approved routes would do, and are warned of any closure that a request's own client recorded or corrected.
- **Clients** list each site's routes to the main road and the days when each was in use, see every flood on a time line, and request a statement to print. If a period runs past its days, a "before" or "after" line says when that began or ended.
- **Whoever is handed a statement** can confirm it at /check, by the code at its foot. If its hours, its routes or one of those lines had changed by the time it was printed, the paper says so at the top.

NOTES.md has the rules.

## Starting it
It's written in Stet, and its tests and `stet run` need Node 22.15 or later.

    ADMIN_EMAIL=you@example.com ADMIN_PASSWORD=a-long-password stet run --watch

Open http://127.0.0.1:8081, sign in as that admin, and add some crossings and closures. Then create a client's account in another browser. `stet run` prints the mail that it would send, with the code to join.

Anyone can join as a client. An admin makes officers on the People screen, and can demote or disable any other admin. Officers can invite and disable clients.

    stet prove             # proves the claims
    stet test --scripts    # runs the tests, and the scripts in test/, which need Python 3.9 and Chromium
    stet accept            # records the saved types, after they change

## What's proved
The proofs cover what the server saves and sends. These gaps apply throughout:
- **What the page draws is only tested.** It works out the time lines and each flood's hours for itself. It also supplies a statement's wording and layout, so a new release could change how an issued one looks.
- **That nothing is wrongly refused is only tested,** apart from listing sites and reading their routes. The other proofs would hold even if a proper request or a true check code were refused.
- **A person means an account.** The app can't tell if an officer has a second account as a client.

**The hours** (src/records.stet), for any log, routes and days:
- A minute is in one of a site's periods exactly when it's on those days, the site has a route in use, and every route in use has a crossing that the log shows as closed. Withdrawn closures don't count.
- A route has no effect on the hours of a day when it wasn't in use, and a day with no route in use has none.
- The periods are in order, and never touch or overlap. The total is the number of their minutes, so none is counted twice.
- The hours come with the site's details as they were approved, who approved them, and just the approved routes that were in use on at least one of the days, with their dates.
- Each crossing comes with all of its closures that touch those days while its route was in use, at their logged times, and no others.
- A site's screen, the request form, a client's first screen and a waiting request are all sent hours by the approved routes, and none if there's no approval. A list that's waiting counts for nothing. Which days "30 days" and the other ranges mean is only tested.

**The "before" and "after" lines** (src/overruns.stet, src/requests.stet), by the log and the approved routes when a request is shown or issued:
- There's one exactly when the site was cut off in the minutes on both sides of the midnight that begins the days, or that ends them. Its time is where that unbroken period began or ended.
- A line never takes in a minute when the site had a road out, or no route in use. Its time outside the days is never in the total.

**A client's own closures** (src/own_closures.stet, src/requests.stet):
- A waiting request lists exactly the closures that bear on it and that its client recorded or ever corrected. A closure bears on it if it isn't withdrawn, and covers a minute of its days or its lines when an approved route over that crossing was in use.
- Each is listed once, earliest first, with its crossing and its times as they're now logged.

**Before approving** (src/route_changes.stet):
- An officer is told what a list would do exactly when it's the site's latest, and is a waiting change to an approved list.
- That advice counts each minute cut off, from 2000 on, that the change would add, and separately each that it would take away.
- It lists exactly the site's statements that would gain the flag for changed routes, or the one for their lines, with their numbers. That none is listed twice is only tested.

**Every change that the server can make** (src/state.stet). These are also checked as each change is saved.
- What's saved in an issued statement is never changed or removed.
- A statement answers one waiting request, and has the hours and the lines above for that request's days, by the routes that its site had approved at that moment. It names its client and the officer who issued it, and says when. No request is marked as issued without one.
- No statement is issued for a day with no approved route in use.
- Only a site's client can request a statement, and only an officer who isn't that client can answer, once.
- Only its client can add a site or change what's listed for it. Only an officer who isn't that client can approve it, and only as it was listed.
- Each reason for withdrawing an approval or sending a list back stays with its site, in order, until a list is next approved, which clears them. Removing a site removes its reasons too.
- Every change to a site gives it a higher revision number.
- Only officers can change a crossing or a closure. No closure is erased, loses an earlier version, is changed without a reason, or is recorded before it has ended.

**What's saved is what was asked for.** This is proved for just these actions, so a new one needs its own proof.
- An officer approves just the list that they were sent. The page sends back its revision number, which has to be the site's latest (src/sites.stet).
- Withdrawing an approval or sending a list back adds the reason that was sent. Whoever opens the site is sent all of its reasons, with who gave each and when (src/sites.stet).
- An officer issues just the periods, lines, routes and closures that they were sent, and only if the list of the client's own closures is still the same. The page sends back a SHA-256 digest of all of those, which has to match (src/requests.stet, src/statements.stet). This trusts that two texts don't share a digest.
- A request is saved for the site and the days that were sent, and a closure or a correction with the times that were sent.
- A request is only saved if each of its days has an approved route in use. If one later has none, the waiting request is sent with the first such day.

That the page sends back the right number or digest is only tested. So is the line in `statements.issue` that passes the digest on.

**An issued statement** (src/statements.stet, src/confirming.stet, src/request_lists.stet):
- What's sent for printing, or for a check code, is what was saved with it. So are its site, client, days, number and hours in a list.
- Where it's opened or checked, it's flagged exactly when the log now gives other minutes for its days, by the routes and dates that it was issued with, even if the total is the same.
- Where it's opened, checked or listed, it's flagged for its lines exactly when its site has an approval, and the log and those routes now give another time, or none, for a line that it has. If it's opened or checked with no flag at all, the records give each of its lines.
- Where it's opened or checked, it's flagged for changed routes exactly when its site has lost its approval, or has other sets of crossings in use on one of its days.

**Clients see only what's theirs** (src/privacy.stet, src/access.stet):
- When a client reads sites, requests, statements, crossings or closures, they get the same reply or refusal whatever sites, requests and statements other people have.
- The check page is the one exception, and it gives only a summary of one statement. That it takes the whole of that statement's code is only tested, and nothing checks that codes are hard to guess.
- A client is sent all of their own sites and can open each, and an officer everyone's.
- Apart from the rules and the tables' indexes, only two functions can look inside a site, a request or a statement. One opens it for just its client and the officers, and the other only by its check code. A new query or mutation can't reach either until it's listed in src/main.stet.

Those proofs don't cover what a client's own statement numbers and ids say about how many came before, which NOTES.md allows. Nor do they cover people's names, the reply when a client tries to change something, or how long a reply takes.

All of the proofs take Stet's store and accounts on trust, including who is calling and that an id is never used twice. They're about calls that don't panic, and the rules are about this program's changes, not rows that are restored or converted.

## What's checked as each change is saved, and not proved
- No two statements have the same number or check code, and no two crossings the same name.
- Only an officer can set someone else's name.

## What's only tested
- That refusing a change gives nothing away, and that only officers see email addresses or the advice before approving. Tests try every export as a stranger, and compare what an outsider is sent with and without another client's statement.
- That the address beside a client's name is theirs, and isn't on a statement or the check page.
- The names and statuses in the lists of sites. In the lists of requests, that each is there, with its status and its mark for a corrected log, and searching and sorting.
- That a route's dates are refused if they're before 2000 or out of order, and that a refused request names its first day with no route.
- That a route is saved with just the crossings that its form shows, and that text which hasn't been picked stops the form.
- That the rest of a site's list and a crossing are saved as they were typed, and that a crossing's name is refused if it only differs from another's by spaces or unseen characters.
- Reading the times that are typed, and writing them in words.
- That a time line keeps to its days and is true for all the time that it covers, by reading random ones back from the page. Also that a statement from before that was so is still drawn as it was.
- The page, including its warnings, the printed statement and text in Arabic. test/printout.py checks that a statement begins on the same sheet as its warnings, in Chromium alone.
- That an officer is stopped if a closure that they're correcting or withdrawing has changed, and what happens when people act at once, a reply is lost or the server crashes.
- The limits on sites, routes and requests, and the mail.
- Size: test/largest_site.py issues and lists statements for the largest site that's allowed, over 25 years of monthly floods, including one whose client recorded every closure, gives every route dates, and follows a line across all of those years. It doesn't open the page, which takes 10 to 30 seconds to draw all of those years at once and minutes to print them. Drawing takes under 2 seconds for a site with three routes of four crossings. Checking a statement's lines takes time in proportion to the closures in them, so if that largest site has 100 statements whose lines each span all 25 years, listing them takes about 2 seconds, and the advice before approving about 5.

Nothing checks that a client is who they say, that they've listed every road with its true dates, or that the log is complete. Those are the officers' judgment.

## Finding your way
- share/ has what both sides use. spans.stet, route_dates.stet and cut_off.stet work out the hours, and floods.stet what each time line covers.
- src/ is the server. Start with state.stet, rules.stet and access.stet. The code calls the "before" and "after" lines an overrun. privacy.stet is only a proof, and most other files export what a screen calls.
- site/src/ is the page, which starts in app.stet.

The page uses Stet's look, data tables, comboboxes, dialogs, menus, toasts and tooltips. It leaves these parts:
- extra/data_table, for the table of periods alone, since that's part of a statement and has to read the same for everyone. The warning about a client's own closures, officers' reasons and the statements that a change would flag are plain lists, so that no filter or page can hide one.
- extra/zoomable, since each flood gets a time line at its own scale, which has to print.
- extra/diff_view, which compares prose and code. A changed list of routes is drawn as roads, on the same screen as the approved one.
- widgets/tabs, since the three ranges of a site's hours are one filter, for which the look has segmented buttons.

## Putting it online
Stet's pages are experimental. For a hosting service, run `stet release --verify --target x86_64-linux-gnu` and then `stet deploy docker`, which adds a Dockerfile and out/backup. Ship everything in out/, and give it these settings. `stet doc DEPLOY BACKUPS` has the rest.
- HOST=0.0.0.0 serves other machines, and PORT is 8080 by default. HOSTS lists the names that people call it by, separated by commas, such as notes.example.com or a router's nas.lan or nas.fritz.box. The server refuses any other, apart from an address or a local name such as localhost.
- STET_BEHIND_PROXY=https says that a proxy in front of it handles TLS. With no proxy, as on a local network, set it to `none`. Passwords and cookies then travel unencrypted.
- DATA is the folder that it saves in, which has to be on a disk that lasts. After the first start, set DATA_THERE=1, so that it won't start empty if that disk is missing. Back it up with `out/backup --from FOLDER --to NEW_FOLDER`, and never with cp.
- ADMIN_EMAIL and ADMIN_PASSWORD add an admin. Use an address that's yours, since its mail can reset the password. If no admin can sign in, a new address adds another.
- SMTP is the mail relay's HOST:PORT, and SMTP_LOGIN is user:password@HOST if it needs a login. MAIL_FROM is the sender's address, and SITE_URL is where a mail's links lead.
