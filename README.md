# Hours We Were Cut Off

In Oman, roads often cross wadis, which are dry until a storm floods them. This is a flood unit's portal, where a farm or a work site gets a statement of the hours when it had no road out, to explain missed deliveries or lost work.

The unit's officers record when each crossing closed and reopened. A client lists their site's routes to the main road, and an officer approves the list. The site counts as cut off while every approved route has a closed crossing. The client requests a statement for some days, an officer issues it, and whoever is handed it can confirm it by the code at its foot.

A statement never changes. If the records change later, a warning is shown and printed beside it. NOTES.md has the full rules.

## Making a statement
The portal is written in Stet, and running it needs Node 22.15 or later. Start the server:

    ADMIN_EMAIL=you@example.com ADMIN_PASSWORD=a-long-password stet run --watch

In this example a farm has two routes. Road crosses Ford, and Track crosses Gully.

1. Open http://127.0.0.1:8081, and sign in with that address and password. You're the admin, who is also an officer.
2. Under **Crossings**, press **Add a crossing**, and save one called Ford, with any wadi and wilayat. Add Gully too.
3. Under **Closures**, press **Record a closure** for each of these:

   | Crossing | Closed at | Reopened at |
   |-|-|-|
   | Ford | 14 Apr 2026, 06:00 | 14 Apr 2026, 18:00 |
   | Ford | 14 Apr 2026, 16:00 | 14 Apr 2026, 21:00 |
   | Gully | 14 Apr 2026, 12:00 | 15 Apr 2026, 03:00 |

4. Open the same page in a private window, to be the client. Press **Create an account**, fill in the form with another email address, and press **Join**. No mail is sent, and the server prints the code instead. Enter it, and press **Join** again.
5. Press **Add a site**, and give it a name and a village. Name route 1 Road, type Ford under its crossings, and pick that from the list. Press **Add a route**, and do the same for Track and Gully. Leave the days blank, and press **Send for approval**.
6. As the officer, open the site from the **Desk**, and press **Approve these routes**.
7. As the client, press **Request a statement**. Enter 14 Apr 2026 as both the first and the last day, say what it's for, and press **Send the request**.
8. As the officer, open the request from the **Desk**, and press **Issue the statement** and then **Issue it**.
9. Both windows now show statement S-00001, which says **9 h**, in one period from 12:00 to 21:00. That's when both crossings were closed, and the two reports of Ford only count once.
10. Copy the check code from its foot, and enter it at http://127.0.0.1:8081/check, which needs no account. That shows the same 9 h, with no warning.

If a period runs past a statement's days, a "before" or "after" line says when it began or ended. This one has neither.

Anyone can join as a client. On the People screen, officers invite and disable clients, and an admin makes officers and can demote or disable any other admin.

## What's proved
These hold for all that the server saves and sends, whatever the closures, routes and days are.

- **The hours are right.** A minute is in a site's periods exactly when it has an approved route in use, and the log shows a closed crossing on every such route. No minute is counted twice. The routes and closures that come with the hours are the approved and logged ones, and a "before" or "after" line gives where the unbroken period really began or ended.
- **A statement says what the records said, and never changes.** It answers one request, for the site and the days that were asked for, and is never removed. What's sent for printing or checking is what was saved.
- **A statement's warnings follow the records.** It gets one exactly when they now give other periods or routes for its days, or another time for one of its lines, or its site has lost its approval. The check page's warning never has the new total, and lists get just the warnings about closures and lines.
- **An officer decides on what they were sent.** They approve just that list of routes, and issue just those periods, lines, routes and closures. They're sent each closure behind a request that its own client recorded or corrected. The advice on a change of routes has exactly the time that it would add and take away, and the statements that would gain a warning.
- **Only the right people change things.** Only officers change crossings and closures, and only a site's client changes its routes or requests a statement. Nobody approves their own routes or answers their own request.
- **History is kept.** A closure keeps every earlier version, and a site keeps each officer's reason until a list is next approved or the site is removed.
- **Clients see only what's theirs.** When a client reads something, the reply is the same whatever sites, requests and statements other people have. The one exception is the check page, which gives a summary of one statement.

The proofs have these limits:
- They take Stet's store and accounts on trust, including who is calling and that an id is never used twice. They also trust that two texts don't share a SHA-256 digest.
- They're about calls that don't panic, and about this program's changes, and not rows that are restored or converted.
- A person means an account. The app can't tell if an officer has a second account as a client.
- That what's saved is what was sent is only proved of approving, giving a site's reasons, issuing, requesting, and a closure's times. A new action needs its own proof.
- Privacy doesn't cover people's names, how long a reply takes, or what a client's own statement numbers and ids say about how many came before.

Three rules are checked as each change is saved, and aren't proved. No two statements have the same number or check code, no two crossings have the same name, and only an officer can set someone else's name.

## What's only tested
- **All that the page does is only tested.** It works out the time lines and each flood's hours for itself, reads and writes the times, and sends back which version an officer saw. It also supplies a statement's wording and layout, so a new release could change how an issued one looks. Printing is tried in Chromium alone.
- **So is that nothing is wrongly refused,** apart from listing sites and reading their routes. The other proofs would hold even if a proper request or a true check code were refused.
- **So is some of the privacy.** Tests show that a refused change gives nothing away, that only officers get email addresses and the advice on a change, that the address beside a client's name is theirs, and that it takes a whole code to find a statement. Nothing checks that codes are hard to guess.
- **So are the smaller rules.** These include the checks on dates and names, the limits on sites, routes and requests, which days a range such as "30 days" means, and the mail. They also include the lists' statuses, searching and sorting, the order of warnings, and that the advice lists no statement twice.
- **So is what happens when things go wrong,** as when people act at once, a reply is lost or the server crashes. Tests also cover the one line in `statements.issue` that passes on what the officer saw.

## Known limits
- Nothing checks that a client is who they say, that they've listed every road with its true dates, or that the log is complete. Those are the officers' judgment.
- Every client can read an officer's reason for correcting or withdrawing a closure.
- A crossing that's still closed can't be recorded, so a statement for those days may say 0 h.
- A "before" or "after" line also stops at a day with no route, where it can read as if the road opened.
- Recording a withdrawn closure again clears a statement's warning, even if its own client does so as an officer.
- Lists don't mark a statement whose routes have changed or lost their approval.
- Unseen direction characters in a name can reverse the words beside it in lists.
- A missing site or closure shows two headers to someone who is signed in.
- The largest site that's allowed is slow to show. With 25 years of monthly floods at once, the page takes 10 to 30 seconds to draw and minutes to print. A site with three routes of four crossings takes under 2 seconds to draw. test/largest_site.py tries that size on the server, but doesn't open the page.
- Checking a statement's lines takes time in proportion to the closures in them. If that largest site has 100 statements whose lines each span all 25 years, listing them takes about 2 seconds, and the advice on a change about 5.

## Working on it
    stet test --scripts    # runs the tests, and the scripts in test/, which need Python 3.9 and Chromium
    stet prove             # proves the claims
    stet accept            # records the saved types, after they change

The server is in src/, where state.stet, rules.stet and access.stet are the ones to read first. The page is in site/src/, and starts in app.stet. Both use share/, which works out the hours. In the code, the "before" and "after" lines are called an overrun. AGENTS.md says what to keep in mind when you change something.

The page uses Stet's look, data tables, comboboxes, dialogs, menus, toasts and tooltips. It leaves these parts:
- extra/data_table, for the table of periods alone, since that's part of a statement and has to read the same for everyone. The warning about a client's own closures, officers' reasons and the statements that a change would flag are plain lists, so that no filter or page can hide one.
- extra/zoomable, since each flood gets a time line at its own scale, which has to print.
- extra/diff_view, which compares prose and code. A changed list of routes is drawn as roads, on the same screen as the approved one.
- widgets/tabs, since the three ranges of a site's hours are one filter, for which the look has segmented buttons.

## Putting it online
Stet's pages are experimental. For a hosting service, run `stet release --verify --target x86_64-linux-gnu` and then `stet deploy docker`, which adds a Dockerfile and out/backup. Ship everything in out/, and give it these settings. `stet doc DEPLOY BACKUPS` has the rest.
- HOST=0.0.0.0 serves other machines, and PORT is 8080 by default. HOSTS lists the names that people call it by, separated by commas, such as notes.example.com or a router's nas.lan or nas.fritz.box. The server refuses any other, apart from an address or a local name such as localhost.
- STET_BEHIND_PROXY=https says that a proxy in front of it handles TLS. With no proxy, as on a local network, set it to `none`. Passwords and cookies then travel unencrypted.
- DATA is the folder that it saves in, which has to be on a disk that lasts. After the first start, set DATA_THERE=1, so that it won't start empty if that disk is missing. Back it up with `out/backup --from FOLDER --to NEW_FOLDER`, and never with cp.
- ADMIN_EMAIL and ADMIN_PASSWORD add an admin. Use an address that's yours, since its mail can reset the password. If no admin can sign in, a new address adds another.
- SMTP is the mail relay's HOST:PORT, and SMTP_LOGIN is user:password@HOST if it needs a login. MAIL_FROM is the sender's address, and SITE_URL is where a mail's links lead.

Take a backup before you deploy a new release, since an earlier one may refuse the data that it saves.
