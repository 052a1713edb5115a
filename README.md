# Asked Before Spending

A house sitter's expense sheet that judges each purchase by the permission in force at the time, including requests that the owner never answered.

The owner plans a stay, sets a limit for each kind of spending and a time to wait for an answer, and invites a sitter. A wait of "Until I answer" switches silence off. The sitter asks when they need more, and records what they spent, with receipts. Each cost is sorted into *within the limit*, *approved*, *allowed after silence* and *unapproved*, with the reasons spelled out. The owner accepts the sheet, or returns the unapproved parts for discussion.

**Silence ends when the stay is over.** The app doesn't know the home's time zone, so that's at noon UTC on the day after the last day, when that day has ended everywhere. Silence can therefore run up to 26 hours past midnight at the home. From then on only limits and approvals count, and a request whose wait wouldn't end before then needs the owner's answer. Changing the last day moves that end, but only for what's bought afterward.

A purchase may be charged to the owner, and either person can record money that one gave the other, which counts only on its receiver's word. The balance says who owes whom, until the stay is settled. The app moves no money. NOTES.md has the rules.

## Running it
It's written in Stet, and needs Node 22.15 or later.

    stet run --watch    # serves it at http://127.0.0.1:8081, and prints the mail, with the codes to join
    stet test           # add --scripts to try the built server too
    stet prove

To see both sides, join twice, once in a private window.

## What's proved
These limits apply to everything in this section.
- **The proofs stop at the server.** They take a purchase's time, amount and named requests as they're saved. It's only tested that the page sends what was meant, such as the moment for a typed time, and shows what comes back. It's also only tested that each call passes on what it was sent, so that Refuse really saves a refusal, for example.
- **They don't cover upgrading.** For a stay that an earlier release saved, it's only tested that its verdicts stay the same, and the proof that an owner decides on the sheet that they were shown doesn't apply. Silence in such a stay runs at least until its last change in that release, even if the stay was over by then.
- **They trust Stet's store and sign-in, and the server's clock.** They're about calls that return, and a call that panics saves nothing.

### How a purchase is judged
These are in src/model/judging.stet, stay.stet, lines.stet and settling.stet, and in src/sheet.stet.
- Each cost is split with no cent lost or added.
- A part is allowed after silence only if the full wait had passed by the purchase, with no refusal by then. A request posted under "Until I answer" never allows that.
- Silence allows nothing once the stay is over, and doesn't end sooner. The stay is over from noon UTC on the day after the last day, going by the last day that was set at the time of the purchase.
- A part is approved or within the limit only if that approval or limit was in force at the purchase. The stay's dates make no difference to either.
- No purchase takes a limit or an approval past what it was at the time, and a request never covers more, in all, than was asked for.
- A purchase uses the approved requests that it names, then those allowed after silence, and then the limit, each only once those before it are used up. No part is unapproved while any of them has room for it.
- The sheet has one line for each purchase, with that purchase's own four amounts, and each total is the sum of its group.
- The owner's share is all that was spent, less the unapproved parts that the sitter has offered to pay.

Only tested: the length of each wait, which limit belongs to which category, which of two approvals or two silences goes first, the order of purchases at the same instant, a purchase's reasons, and the "Entered late" mark.

### The balance
These are in src/model/balance.stet and src/sheet.stet.
- Both people are sent the same balance. It's the owner's share, less purchases charged to the owner, less counted payments to the sitter, plus counted payments to the owner. Each of those four figures is right too, and what's owed is never negative.
- A second balance leaves out the unapproved parts. It's given just while the owner is asked to pay some and hasn't accepted.
- A stay is "Settled" just when its sheet is accepted, nothing is owed and no payment is waiting.

Only tested: the balance in the list of stays.

### Who can change what
These hold for every change, including a kind that's added later, and are checked as each is saved too. They're `State.rules` in src/state.stet, with src/model/fair_changes.stet and fair_payments.stet. "The present" is the server's time, or a microsecond after the stay's last change if that's later.
- A stay begins at the present, with its first limits, wait and last day, and no sitter, requests or purchases. Only its owner adds or deletes it, and only while it has no sitter.
- Only the owner edits the details, invites, sets limits and answers requests. Only the sitter asks, withdraws, and changes purchases or receipts. Neither person can be replaced.
- Anyone else can only accept or decline an invitation to their own confirmed address.
- A limit, last day, request or answer is dated at the present, and is never rewritten. Entering a cost, handing in and accepting are dated at the present too.
- When the owner changes the last day in the details, judging goes by the new one from that moment. Nothing else changes it.
- A correction can't move a purchase to after it was first entered. Removing it and entering it again can.
- A verdict changes only when the sitter adds, corrects or removes a cost. Nothing that the owner does changes one. Nor does asking, withdrawing, offering to pay, changing only who paid, handing in or taking back.
- Purchases and receipts don't change while the sheet is handed in. Only the owner accepts or returns it, and can only return a purchase that has an unapproved part. Once it's accepted, only the discussion and the payments can change.
- Only a stay's two people record payments, once it has a sitter, in their own names and at the server's time. No payment is edited or removed.
- Only a payment's receiver can make it count, or deny it while it's waiting. Only its payer can cancel it. Denying and cancelling are final.
- A step with a payment enters the history, and leaves the sheet, the verdicts and the limits as they were. It never moves the balance in favor of whoever took it (src/model/balance.stet).
- Only a stay's two people add to its history, in their own names. An entry is never edited, and stays as long as the stay does. Each change to the purchases or the last day adds one.
- Entries in the history count toward their author's daily limit, and can't take them past it.

Only tested: which spellings are the same address, that Confirm makes a payment count and Deny doesn't, what an entry in the history says, including that a correction's shows all that changed, and that a refusal is the only entry that's left out of the daily limit.

### Deciding, being refused and privacy
These are proved of today's calls, so a new call would need claims of its own.
- **The owner decides on the sheet that they were shown.** The page says which handing in it showed, and accepting or returning succeeds only if that's still the current one (src/review.stet). One handing in always has the same purchases and verdicts (src/model/shown_sheet.stet). A payment can still move the balance meanwhile.
- **The checks refuse only what they should.** Anyone who may act at the sheet's current stage is let in, and both people may deal with payments at every stage (src/access.stet). The checks in src/model/ then pass every valid limit, request, answer, withdrawal, cost, correction, return, payment and step with a payment, up to a stay's limits. That the whole call then succeeds, unless the day's limit is reached or the server is full, is only tested.
- **A change touches only what it's about.** Answering or withdrawing a request leaves the other requests alone. Correcting, removing or offering to pay for a purchase leaves the other costs and offers alone, and a step with a payment leaves the other payments.
- **A stay is private.** Only its owner and its sitter can open it (`access.open`). The compiler checks that nothing else looks inside a saved stay, apart from the rules, the indexes and the calls for an invitation.
- **The notes for the sitter are private.** Nobody but the stay's two people learns anything of them by trying to open it, or from an invitation (src/privacy.stet). Once the sheet is accepted, the sitter learns nothing of them from opening it either, and the owner still gets them. It's only tested that the list of invitations, the replies to changes and the mail give nothing away, and that the notes leave a screen that's already open.

## What's only checked or tested
Two things are checked at run time, and aren't proved of every mutation: only staff can set someone else's name, and no purchase is dated later than the present. The second is proved of recording and correcting.

The rest is only tested. That includes how much of a limit or a request is shown as left, the end of silence that's shown, whether a request is listed as waiting or its silence as ended, the list of stays, which addresses can be invited, the preview of a cost, the mail, the download and everything on the page. The sheet and the balance are compared with slow models on generated stays, inviting is compared with joining on generated addresses, and src/state.tests breaks each rule on a stay, its payments or its history on purpose. Other generated cases try the order of mail under faults at the relay and restarts, line breaks in all that a mail quotes, receipts' names, corrections, and times around a change of the clocks in five zones. Scenes cover two people acting at once, stale screens, lost replies, crashes and strangers, and scripts in test/ fill a stay to its limits on the built server, and refuse a request once its memory is full.

## What it doesn't protect against
- **A false time.** The time of a purchase is the sitter's word, and is only checked against when the purchase was first entered. One that's entered after a refusal but dated before it is marked "Entered late". So is one that's entered after silence has ended but dated before that. Nothing marks one that was made during a wait and is first entered with a later time, and if it was removed and entered again, only the history shows that. Either way the owner can't return what had permission at the time given.
- **A browser in another time zone.** A typed time is read in the browser's zone, which may not be the home's, or where the purchase was made. If it happens twice there, the sitter is asked which they mean. One that the clocks skip is moved forward.
- **A false word on who paid.** Whether a purchase was charged to the owner is the sitter's word, and can't be corrected once the sheet is accepted. Nor can the app make anyone confirm money that they were given, or cancel a payment that its receiver recorded by mistake.
- **A server clock that ran ahead.** A stay that changed meanwhile keeps the later time until the server catches up. Until then a refusal or a lower limit is dated ahead too, so it stops a purchase that's entered as "Just now", but not one whose time is typed, which is marked "Entered late". A wait that ended by the wrong clock stays ended, and a newer one stands still.
- **Lost mail, or an outage.** A wait runs from posting, so it can end though the owner was never told, or couldn't answer. A mail that's held up is dropped once one about a later step with the same thing has been tried, even if that one is then lost. Mail is handed to the relay in order, but may be reordered beyond it, so each says when its step was taken.
- **Mail that an earlier release left in the queue.** It gains its time, but keeps its wording, and isn't put in order with other such mail. One that a later step could undo, such as an approval's, is dropped once this release has mailed about any request, any payment or the sheet, as the case may be, in that stay.
- **Many accounts.** Anyone may join, and one account can add some tens of megabytes a day, so many of them could fill the server. Changes to a last day are limited only by the daily limit, and each makes its stay a little larger and slower to judge.

## Finding your way
- src/model/ has the rules, as functions on plain values. Start with request.stet, judging.stet and ledger.stet.
- src/state.stet has what's saved, and src/access.stet says who may see and do what. The other files in src/ export what the page calls, and each has its tests beside it.
- site/ is the page, and share/ has the types that both sides use.

A picture of a receipt opens in a tab of its own, and a PDF is downloaded, under a name that ends in .pdf.

The page uses Stet's look, data table, dialogs, tabs, toasts, uploads and icons. It leaves out the combobox, since each choice is among a few options that are better all in view, and extra/zoomable, since a receipt isn't shown in the page, and may be a PDF. Payments are cards, as requests are, and not a data table, since each may have a long note and buttons of its own.

## Putting it online
Stet's pages are experimental.

For a hosting service, run `stet release --verify --target x86_64-linux-gnu` and then `stet deploy docker`, which adds a Dockerfile and out/backup. Ship everything in out/, and give it these settings. `stet doc DEPLOY BACKUPS` has the rest.
- HOST=0.0.0.0 serves other machines, and PORT is 8080 by default. HOSTS lists the names that people call it by, separated by commas, such as notes.example.com or a router's nas.lan or nas.fritz.box. The server refuses any other, apart from an address or a local name such as localhost.
- STET_BEHIND_PROXY=https says that a proxy in front of it handles TLS. With no proxy, as on a local network, set it to `none`. Passwords and cookies then travel unencrypted.
- DATA is the folder that it saves in, which has to be on a disk that lasts. After the first start, set DATA_THERE=1, so that it won't start empty if that disk is missing. Back it up with `out/backup --from FOLDER --to NEW_FOLDER`, and never with cp.
- ADMIN_EMAIL and ADMIN_PASSWORD add an admin. Use an address that's yours, since its mail can reset the password. If no admin can sign in, a new address adds another.
- SMTP is the mail relay's HOST:PORT, and SMTP_LOGIN is user:password@HOST if it needs a login. MAIL_FROM is the sender's address, and SITE_URL is where a mail's links lead. The relay has to offer SMTPUTF8 to reach an address such as zoë@example.com. Without these settings nobody can join, and no owner is told of a request. To try the built server on your own machine, set SMTP=log, which prints the mail.

This release saves more in the history, and which mail has been tried, so going back to an earlier one needs a backup.

Nobody has to be in charge. An admin, if you add one, gives roles and disables accounts at /people, and can demote or disable any other admin. Neither admins nor staff can see a stay.
