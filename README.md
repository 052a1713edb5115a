# Asked Before Spending

A house sitter's expense sheet that judges each purchase by the permission in force at the time, including requests that the owner never answered.

The owner plans a stay, sets a limit for each kind of spending and a time to wait for an answer, and invites a sitter. A wait of "Until I answer" switches silence off. The sitter asks when they need more, and records what they spent, with receipts. Each cost is sorted into *within the limit*, *approved*, *allowed after silence* and *unapproved*, with the reasons spelled out. The owner accepts the sheet, or returns the unapproved parts for discussion.

**Silence ends when the stay is over.** The app doesn't know the home's time zone, so that's at noon UTC on the day after the last day, when that day has ended everywhere. Silence can therefore run up to 26 hours past midnight at the home. From then on only limits and approvals count, and a request whose wait wouldn't end before then needs the owner's answer. Changing the last day moves that end, but only for what's bought afterward.

A purchase may be charged to the owner, and either person can record money that one gave the other, which counts only on its receiver's word. The balance says who owes whom, until the stay is settled. The app moves no money. NOTES.md has the rules.

## Running it
It's written in Stet, and needs Node 22.15 or later.

    stet run --watch    # serves it at http://127.0.0.1:8081, and prints the mail, with the codes to join
    stet test           # add --scripts to try the built server too
    stet prove

To see both sides, join twice, once in a private window.

## What's proved
The proofs are about calls that return, and trust Stet's store and sign-in. A call that panics saves nothing.

### The judging, for any stay at all
These are in src/model/judging.stet, stay.stet, lines.stet and settling.stet, and in src/sheet.stet.
- Each cost is split with no cent lost or added.
- A part counts as allowed after silence only if the full wait had passed by the purchase, with no refusal by then, and never through a request posted under "Until I answer". A part counts as approved or within the limit only if that approval or limit was in force then.
- No part counts as allowed after silence if the stay was over at the purchase, which is from noon UTC on the day after the last day that was then in force, and no sooner. A stay from an earlier release has no last day in force until just after the last change that release made to it.
- The stay's dates make no difference to which limit and approvals a purchase may use, or to how large those are.
- No purchase takes a limit or an approval past what it was at the time, and the purchases that use a request never take more from it, in all, than it asked for.
- A purchase uses approvals first, then silence, and then the limit. It takes nothing from the limit while a request that it names, and that gave permission at the time, still has room. No part is called unapproved while the limit, or a request that the purchase names, still had room for it.
- The sheet that the server sends has one line for each purchase. Each of a line's four amounts is what that purchase's verdict has in that group, and each total is the sum of its group. The owner's share is all that was spent, less the unapproved parts that the sitter has offered to pay.

That stops at the server's reply. Which of two approvals or two silences goes first, the order of purchases at the same instant, and a line's reasons and "Entered late" mark are only tested. So are the length of each wait and which limit belongs to which category, since the claims read those from the same tables as the code.

### The balance, for any purchases and payments
These are in src/model/balance.stet and src/sheet.stet.
- The balance that's sent with the sheet is the same for both people. It's the saved stay's owner's share, less purchases charged to the owner, less counted payments to the sitter, plus counted payments to the owner. Each of those lines is its own sum, and what's owed is never negative.
- It's also given without the unapproved parts just while the owner is asked to pay some and hasn't accepted.
- It says "Settled" just when the sheet is accepted, nothing is owed and no payment is waiting.

The balance in the list of stays, and the words and names on the page, are only tested.

### Every mutation, including any that's added later
These are `State.rules` in src/state.stet, and src/model/fair_changes.stet and fair_payments.stet. They're checked on every change as well.
- A stay begins at the present, with its first terms and last day, and no sitter, requests or purchases. Only its owner adds or deletes it, while it has no sitter.
- Only the owner edits the details, invites, sets limits and answers requests. Only the sitter asks, withdraws, and changes purchases or receipts. Neither can be replaced.
- Anyone else can only accept or decline an invitation, and only if it's to their own confirmed address. Which spellings are the same address is left to Stet's sign-in and mail libraries, and is only tested.
- No limit, last day, request or answer is rewritten. Each is dated at the present, and so is a cost's entry, a handing in and an acceptance. The last day that judging goes by changes just when the one in the details does, and to the same day. No purchase is moved to a time after it was first entered.
- A verdict only changes when the sitter adds, corrects or removes a cost. Nothing that an owner does changes one, even moving the last day, and nor does asking, withdrawing, offering to pay, changing only who paid, handing in or taking back.
- Purchases and receipts don't change while the sheet is handed in. Only the owner can accept it or return it, and can only return a purchase that has an unapproved part. Once it's accepted, only the discussion and the payments can change.
- Only a stay's two people record payments, once it has a sitter, in their own names and at the server's time. A payment counts only once its receiver has recorded or confirmed it. Only the receiver denies one, while it's waiting, and only the payer cancels one. Neither is undone, and no payment is edited or removed.
- A change to the payments adds to the history, and changes no stay, so it leaves the sheet, the verdicts and the limits as they were. Such a change never moves the balance in its author's favor, which src/model/balance.stet proves from these rules.
- Only a stay's two people add to its history, in their own names, and an entry is never edited, or removed while the stay lasts. Each change to the purchases or the last day adds one. A change that adds any entry but a refusal counts toward its author's daily limit. What an entry says is only tested.

"The present" is the server's time, or a microsecond after the stay's last change if that's later. Nothing here can tell that the server's clock is wrong. The rules are about changes, so they don't test what an earlier release saved. That its stays keep their verdicts when they're upgraded is only tested.

### Today's exports
- **The owner decides on the sheet that they were shown.** Accepting and returning only succeed for the handing in that the page names (src/review.stet), and one handing in always has the same purchases and verdicts (src/model/shown_sheet.stet). That the page names the one that it showed is only tested. The rules can't see a request, so a new way to decide would need that claim too.
- **What's valid isn't refused.** `access.stay_to` lets in exactly those who may act at that stage. The functions in src/model/ that set limits, ask, answer, withdraw, record and correct fail just when they should, and so does the check of what's returned. Answering or withdrawing leaves the other requests alone, and correcting, removing or offering to pay leaves the other purchases. So do those that record, confirm, deny and cancel a payment, including the limit of 100 each, and `access.open_to_pay` lets in both people at every stage. That each export passes on what it was sent, and then succeeds unless the day's limit is reached, is only tested.
- **A stay is private.** `access.open` gives it only to its owner and its sitter. For anyone else, the notes for the sitter make no difference to its refusal, or to the invitation that they're shown (src/privacy.stet). Once the sheet is accepted, they make none to what it gives the sitter either, and the owner still gets them. The compiler checks that nothing else looks inside a saved stay, apart from the rules, the indexes, and accepting or declining an invitation. It's only tested that the list of invitations, the replies to writes and the mail give nothing away, and that the notes leave a screen that's already open.

## What's only checked or tested
Two things are checked at run time, and aren't proved of every mutation: only staff can set someone else's name, and no purchase is dated later than the present. The second is proved of recording and correcting.

The rest is only tested. That includes how much of a limit or a request is shown as left, the end of silence that's shown, whether a request is listed as waiting or its silence as ended, the list of stays, which addresses can be invited, the preview of a cost, the mail, the download and everything on the page. The sheet and the balance are compared with slow models on generated stays, inviting is compared with joining on generated addresses, and src/state.tests breaks each rule on a stay, its payments or its history on purpose. Scenes cover two people acting at once, stale screens, lost replies, crashes and strangers, and scripts in test/ fill a stay to its limits on the built server, and refuse a request once its memory is full.

## What it doesn't protect against
- **A false time.** The time of a purchase is the sitter's word, and is only checked against when the purchase was first entered. One that's entered after a refusal but dated before it is marked "Entered late". So is one that's entered after silence has ended but dated before that. Nothing marks one that was made during a wait and is first entered with a later time, and if it was removed and entered again, only the history shows that. Either way the owner can't return what had permission at the time given.
- **A false word on who paid.** Whether a purchase was charged to the owner is the sitter's word, and can't be corrected once the sheet is accepted. Nor can the app make anyone confirm money that they were given, or cancel a payment that its receiver recorded by mistake.
- **A server clock that ran ahead.** A stay that changed meanwhile keeps the later time until the server catches up. Until then a refusal or a lower limit is dated ahead too, so it stops a purchase that's entered as "Just now", but not one whose time is typed, which is marked "Entered late". A wait that ended by the wrong clock stays ended, and a newer one stands still.
- **Lost mail, or an outage.** A wait runs from posting, so it can end though the owner was never told, or couldn't answer.
- **Many accounts.** Anyone may join, and one account can add some tens of megabytes a day, so many of them could fill the server. Changes to a last day are limited only by the daily limit, and each makes its stay a little larger and slower to judge.

## Finding your way
- src/model/ has the rules, as functions on plain values. Start with request.stet, judging.stet and ledger.stet.
- src/state.stet has what's saved, and src/access.stet says who may see and do what. The other files in src/ export what the page calls, and each has its tests beside it.
- site/ is the page, and share/ has the types that both sides use.

The page uses Stet's look, data table, dialogs, tabs, toasts, uploads and icons. It leaves out the combobox, since each choice is among a few options that are better all in view, and extra/zoomable, since a receipt may be a PDF and opens in a tab of its own. Payments are cards, as requests are, and not a data table, since each may have a long note and buttons of its own.

## Putting it online
Stet's pages are experimental.

For a hosting service, run `stet release --verify --target x86_64-linux-gnu` and then `stet deploy docker`, which adds a Dockerfile and out/backup. Ship everything in out/, and give it these settings. `stet doc DEPLOY BACKUPS` has the rest.
- HOST=0.0.0.0 serves other machines, and PORT is 8080 by default. HOSTS lists the names that people call it by, separated by commas, such as notes.example.com or a router's nas.lan or nas.fritz.box. The server refuses any other, apart from an address or a local name such as localhost.
- STET_BEHIND_PROXY=https says that a proxy in front of it handles TLS. With no proxy, as on a local network, set it to `none`. Passwords and cookies then travel unencrypted.
- DATA is the folder that it saves in, which has to be on a disk that lasts. After the first start, set DATA_THERE=1, so that it won't start empty if that disk is missing. Back it up with `out/backup --from FOLDER --to NEW_FOLDER`, and never with cp.
- ADMIN_EMAIL and ADMIN_PASSWORD add an admin. Use an address that's yours, since its mail can reset the password. If no admin can sign in, a new address adds another.
- SMTP is the mail relay's HOST:PORT, and SMTP_LOGIN is user:password@HOST if it needs a login. MAIL_FROM is the sender's address, and SITE_URL is where a mail's links lead. The relay has to offer SMTPUTF8 to reach an address such as zoë@example.com. Without these settings nobody can join, and no owner is told of a request. To try the built server on your own machine, set SMTP=log, which prints the mail.

This release upgrades the saved stays, so going back to one from before silence had an end needs a backup.

Nobody has to be in charge. An admin, if you add one, gives roles and disables accounts at /people, and can demote or disable any other admin. Neither admins nor staff can see a stay.
