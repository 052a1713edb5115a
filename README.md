# Asked Before Spending

A house sitter's expense sheet that judges each purchase by the permission in force at the time, including requests that the owner never answered.

The owner plans a stay, sets a limit for each kind of spending and a time to wait for an answer, and invites a sitter. The sitter asks when they need more, and records what they spent, with receipts. Each cost is sorted into *within the limit*, *approved*, *allowed after silence* and *unapproved*, with the reasons spelled out. The owner accepts the sheet, or returns the unapproved parts for discussion. NOTES.md has the rules, and the questions that the brief left open.

## Running it
It's written in Stet, and needs Node 22.15 or later.

    stet run --watch    # serves it at http://127.0.0.1:8081, and prints the mail, with the codes to join
    stet test           # add --scripts to try the built server too
    stet prove

To see both sides, join twice, once in a private window.

## What's proved
Of the judging, for any stay at all (src/model/judging.stet):
- Each cost is split with no cent lost or added.
- A part counts as allowed after silence only if the full wait had passed by the purchase, with no refusal by then. A part counts as approved or within the limit only if that approval or limit was in force then.
- The purchases that use a request never take more from it, in all, than it asked for.
- No part is called unapproved while the limit, or a request that the purchase names, still had room for it.

Of every mutation, including any that's added later (`State.rules` in src/state.stet):
- Nothing that an owner does, such as refusing or lowering a limit, changes the verdict on a recorded purchase.
- Only the owner sets limits and answers requests, and only the sitter asks and records. Neither can be replaced.
- No limit, request or answer is rewritten or backdated.
- Purchases don't change while the sheet is handed in. Only the owner can accept it or return it, and its limits, requests and purchases never change once it's accepted.

It's also proved that `access.open` gives a stay only to its owner and its sitter. The compiler checks that nothing else looks inside a saved stay, apart from the rules and the lookup of an invitation.

## What's only checked or tested
These are checked on every change, and aren't proved: only unapproved parts are returned, the history is only added to, and only the sitter changes a receipt, while they have the sheet.

The rest is only tested. That includes turning verdicts into the sheet's lines and totals, the order in which permissions are used, matching an invitation to its address, the mail, the download and everything on the page. The sheet is compared with a slow model on generated stays. Scenes cover two people acting at once, stale screens, lost replies, crashes and strangers, and test/largest.sh fills a stay to its limits on the built server.

The time of a purchase is the sitter's word, and nothing here can check that.

## Finding your way
- src/model/ has the rules, as functions on plain values. Start with request.stet, judging.stet and ledger.stet.
- src/state.stet has what's saved, and src/access.stet says who may see and do what. The other files in src/ export what the page calls, and each has its tests beside it.
- site/ is the page, and share/ has the types that both sides use.

The page uses Stet's look, data table, dialogs, tabs, toasts, uploads and icons. It leaves out the combobox, since each choice is among a few options that are better all in view, and extra/zoomable, since a receipt may be a PDF and opens in a tab of its own.

## Putting it online
Stet's pages are experimental.

For a hosting service, run `stet release --verify --target x86_64-linux-gnu` and then `stet deploy docker`, which adds a Dockerfile and out/backup. Ship everything in out/, and give it these settings. `stet doc DEPLOY BACKUPS` has the rest.
- HOST=0.0.0.0 serves other machines, and PORT is 8080 by default. HOSTS lists the names that people call it by, separated by commas, such as notes.example.com or a router's nas.lan or nas.fritz.box. The server refuses any other, apart from an address or a local name such as localhost.
- STET_BEHIND_PROXY=https says that a proxy in front of it handles TLS. With no proxy, as on a local network, set it to `none`. Passwords and cookies then travel unencrypted.
- DATA is the folder that it saves in, which has to be on a disk that lasts. After the first start, set DATA_THERE=1, so that it won't start empty if that disk is missing. Back it up with `out/backup --from FOLDER --to NEW_FOLDER`, and never with cp.
- ADMIN_EMAIL and ADMIN_PASSWORD add an admin. Use an address that's yours, since its mail can reset the password. If no admin can sign in, a new address adds another.
- SMTP is the mail relay's HOST:PORT, and SMTP_LOGIN is user:password@HOST if it needs a login. MAIL_FROM is the sender's address, and SITE_URL is where a mail's links lead. Without these nobody can join, and no owner is told of a request. To try the built server on your own machine, set SMTP=log, which prints the mail.

Nobody has to be in charge. An admin, if you add one, gives roles and disables accounts at /people, and can demote or disable any other admin. Neither admins nor staff can see a stay.
