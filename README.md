# Hours We Were Cut Off

A flood unit's portal, which gives farms and work sites in Oman a statement of the hours when flooded wadi crossings left them with no road out.

- **Officers** keep a register of crossings, record afterward when each closed and reopened, approve clients' routes, and issue statements.
- **Clients** list each site's routes to the main road, see every flood on a time line, and request a statement to print.
- **Whoever is handed a statement** can confirm it at /check, by the code at its foot.

NOTES.md has the rules, and the questions that the brief leaves open.

## Starting it
It's written in Stet, and its tests and `stet run` need Node 22.15 or later.

    ADMIN_EMAIL=you@example.com ADMIN_PASSWORD=a-long-password stet run --watch

Open http://127.0.0.1:8081, sign in as that admin, and add some crossings and closures. Then create a client's account in another browser. `stet run` prints the mail that it would send, with the code to join.

Anyone can join as a client. An admin makes officers on the People screen, and can demote or disable any other admin. Officers can invite and disable clients.

    stet prove             # proves the claims
    stet test --scripts    # runs the tests, and the scripts in test/, which need Python 3.9 and Chromium
    stet accept            # records the saved types, after they change

## What's proved
**The hours** (src/records.stet), for any log, routes and days:
- A minute is in one of a site's periods exactly when it's on those days, the site has a route, and every route has a crossing that the log shows as closed. Withdrawn closures don't count.
- The total is the number of those minutes, so none is counted twice.

**Every change that the server can make** (src/state.stet). These are also checked as each change is saved.
- An issued statement is never changed or removed.
- A statement answers one waiting request, and has the hours above for that request's days, by the routes that its site had approved at that moment.
- Only a site's client can request a statement, and only an officer who isn't that client can answer, once.
- Only its client can add a site or change what's listed for it. Only an officer who isn't that client can approve it, and only as it was listed.
- Only officers can change a crossing or a closure. No closure is erased, loses an earlier version, or is recorded before it has ended.

**Private rows** (src/access.stet). Apart from the rules above and the tables' indexes, only two functions can look inside a site, a request or a statement. One opens it for just its client and the officers. The other finds a statement only by its check code.

The proofs take Stet's store and accounts on trust.

## What's only tested
- That the right things are allowed: the proofs about changes would also hold if every change were refused.
- That each query asks as the person who called it, and gives nothing away by a count or a refusal. Tests try every export as a stranger, and compare what an outsider is sent with and without another client's statement.
- Turning the times that are typed into minutes in Oman, and back into words.
- All that the page shows, including the time lines and the printed statement.
- That an officer is stopped if what they're deciding on has changed, and what happens when people act at once, a reply is lost or the server crashes.
- The warnings that a statement's closures or routes have changed since, and the mail.
- Size: test/largest_site.py issues a statement for the largest site that's allowed, over 25 years of monthly floods.

Nothing checks that a client has listed every road, or that the log is complete. Those are the officers' judgment.

## Finding your way
- share/ has what both sides use. spans.stet and cut_off.stet work out the hours.
- src/ is the server. Start with state.stet, rules.stet and access.stet. Most other files export what a screen calls.
- site/src/ is the page, which starts in app.stet.

The page uses Stet's look, data tables, comboboxes, dialogs, menus, toasts and tooltips. It leaves these parts:
- extra/data_table, for the table of periods alone, since that's part of a statement and has to read the same for everyone.
- extra/zoomable, since each flood gets a time line at its own scale, which has to print.
- extra/diff_view, which compares prose and code. A changed list of routes is drawn as roads, on the same screen as the approved one.
- widgets/tabs, since the three ranges of a site's hours are one filter, for which the look has segmented buttons.

## Putting it online
Stet's pages are experimental. For a hosting service, run `stet release --verify --target x86_64-linux-gnu` and then `stet deploy docker`, which adds a Dockerfile and out/backup. Ship everything in out/, and give it these settings. `stet doc DEPLOY BACKUPS` has the rest.
- HOST=0.0.0.0 serves other machines, and PORT is 8080 by default. HOSTS lists the names that people call it by, separated by commas, such as notes.example.com or a router's nas.lan or nas.fritz.box. The server refuses any other, apart from an address or a local name such as localhost.
- STET_BEHIND_PROXY=https says that a proxy in front of it handles TLS. With no proxy, as on a local network, set it to `none`. Passwords and cookies then travel unencrypted.
- DATA is the folder that it saves in, which has to be on a disk that lasts. After the first start, set DATA_THERE=1, so that it won't start empty if that disk is missing. Back it up with `out/backup --from FOLDER --to NEW_FOLDER`, and never with cp.
- ADMIN_EMAIL and ADMIN_PASSWORD add an admin. Use an address that's yours, since its mail can reset the password. If no admin can sign in, a new address adds another.
- SMTP is the mail relay's HOST:PORT, and SMTP_LOGIN is user:password@HOST if it needs a login. MAIL_FROM is the sender's address, and SITE_URL is where a mail's links lead.
