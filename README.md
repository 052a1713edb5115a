# Asked Before Spending

This is a web app for a homeowner and their house sitter. It keeps the sitter's expense sheet, and judges each purchase by the permission that the sitter had at the time, so that there's little left to argue about when the owner comes home.

Before leaving, the owner sets a limit for each kind of spending, and says how long the sitter should wait for an answer. The sitter asks when they need more, and records what they spend, with receipts. The app sorts each cost into four groups, and gives its reasons.
- A cost is **within the limit** if there was no need to ask.
- It's **approved** if the sitter asked and the owner said yes.
- It's **allowed after silence** if the sitter asked, and the wait passed with no answer.
- Whatever is left is **unapproved**.

The sitter hands in the sheet, and the owner accepts it or returns the unapproved parts for discussion. A balance says who owes whom, allowing for cash that changed hands and for purchases charged to the owner. The app moves no money.

## Trying it
The app is written in Stet, and needs Node 22.15 or later. This example takes about 20 minutes, of which 15 are the shortest wait that an owner can choose. Start the server from this folder, and wait until it prints "Open http://127.0.0.1:8081".

    stet run --watch

1. Open that address and choose **Create an account**. Enter olive@example.com, the name Olive and a password such as a-long-password, and press **Join**. The server prints its mail instead of sending it, so copy the code from the terminal and press **Join** again.
2. In a private window, join in the same way as Sam, with sam@example.com.
3. As Olive, choose **Plan a stay**. Call the home Rose Cottage, and have the stay run from today until a week from now. Enter 200 for "Vet visits", set "Wait for my answer" to 15 minutes, and press **Create the stay**. Then invite sam@example.com.
4. As Sam, accept the invitation, and use **Ask to spend more** twice. Ask for 150 for "X-ray" under "Vet visits", and 30 for "Locksmith" under "Anything else".
5. As Olive, approve the locksmith in full, and leave the X-ray unanswered. After 15 minutes it says "Allowed after silence".
6. As Sam, open **Expense sheet**, and use **Record a purchase** twice, choosing "Just now" each time. Enter "Vet bill" for 375 under "Vet visits", and tick the X-ray. Enter "New lock" for 30 under "Anything else", and tick the locksmith. The sheet now says "$405.00 spent", in these groups:

   | Group | Total | Why |
   |-|-|-|
   | Within the limit | $200.00 | The vet bill used all of its limit. |
   | Approved | $30.00 | Olive approved the lock. |
   | Allowed after silence | $150.00 | She never answered about the X-ray. |
   | Unapproved | $25.00 | Nothing covered the rest of the vet bill. |

7. As Sam, press **Hand in the sheet**.
8. As Olive, open **Expense sheet**. She could return the $25.00, but press **Accept the sheet** and confirm it. Both windows now say "Sheet accepted" and "Olive owes Sam $405.00".

To check the code, run `stet test` and `stet prove`. Adding `--scripts` to the first tries the built server too. src/walkthrough.tests follows the example above.

## When silence counts
An owner who doesn't want silence to count chooses the wait "Until I answer". Otherwise silence counts until the stay is over, and after that only limits and approvals do.

The app doesn't know the home's time zone, so a stay is over at noon UTC on the day after its last day, when that day has ended everywhere. Silence can therefore run up to 26 hours past midnight at the home. Changing the last day moves that end, but only for what's bought afterward. NOTES.md has the finer rules.

## What's proved
A proved statement holds for every input, within these limits.
- **The proofs stop at the server.** They take a purchase's time, amount and named requests as they're saved. It's only tested that the page sends what was meant, such as the moment for a typed time, and shows what comes back. It's also only tested that each call passes on what it was sent, so that Refuse really saves a refusal, for example.
- **They trust Stet's store and sign-in, and the server's clock.** They're about calls that return, and a call that panics saves nothing.
- **They don't cover [upgrading](#upgrading).**

### How a purchase is judged
These claims are in src/model/judging.stet, stay.stet, lines.stet and settling.stet, and in src/sheet.stet.
- Each cost is split with no cent lost or added.
- A part is allowed after silence only if the full wait had passed by the purchase, with no refusal by then. A request posted under "Until I answer" never allows that.
- Silence allows nothing once the stay is over, and doesn't end sooner. The stay is over from noon UTC on the day after the last day, going by the last day that was set at the time of the purchase.
- A part is approved or within the limit only if that approval or limit was in force at the purchase. The stay's dates make no difference to either.
- No purchase takes a limit or an approval past what it was at the time, and a request never covers more, in all, than was asked for.
- A purchase uses the approved requests that it names, then those allowed after silence, and then the limit, each only once those before it are used up. No part is unapproved while any of them has room for it.
- The sheet has one line for each purchase, with that purchase's own four amounts, and each total is the sum of its group.
- The owner's share is all that was spent, less the unapproved parts that the sitter has offered to pay.

The length of each wait, which limit belongs to which category, which of two approvals or two silences goes first, the order of purchases at the same instant, a purchase's reasons and the "Entered late" mark are only tested.

### The balance
These claims are in src/model/balance.stet and src/sheet.stet.
- Both people are sent the same balance. It's the owner's share, less purchases charged to the owner, less counted payments to the sitter, plus counted payments to the owner. Each of those four figures is right too, and what's owed is never negative.
- A second balance leaves out the unapproved parts. It's given just while the owner is asked to pay some and hasn't accepted.
- A stay is "Settled" just when its sheet is accepted, nothing is owed and no payment is waiting.

The balance in the list of stays is only tested.

### Who can change what
These hold for every change, including a kind that's added later, and are checked as each is saved too. They're `State.rules` in src/state.stet, with src/state_rules.stet, src/model/fair_changes.stet and fair_payments.stet. "The present" is the server's time, or a microsecond after the stay's last change if that's later.
- A stay begins at the present, with its first limits, wait and last day, and no sitter, requests or purchases. Only its owner adds or deletes it, and only while it has no sitter.
- Only the owner edits the details, invites, sets limits and answers requests. Only the sitter asks, withdraws, and changes purchases or receipts. Neither person can be replaced.
- Anyone else can only accept or decline an invitation to their own confirmed address.
- A limit, last day, request or answer is dated at the present, and is never rewritten. Entering a cost, handing in and accepting are dated at the present too.
- When the owner changes the last day in the details, judging goes by the new one from that moment. Nothing else changes it.
- A correction can't move a purchase to after it was first entered. Removing it and entering it again can.
- A verdict changes only when the sitter adds, corrects or removes a cost. Nothing that the owner does changes one. Nor does asking, withdrawing, offering to pay, changing only who paid, handing in or taking back.
- Purchases and receipts don't change while the sheet is handed in. Only the owner accepts or returns it, and can only return a purchase that has an unapproved part. Once it's accepted, only the discussion and the payments can change.
- Only a stay's two people record payments, once it has a sitter, in their own names and at the server's time. No payment is edited or removed.
- Only a payment's receiver can make it count, or deny it while it's waiting. Only its payer can cancel it. Denying and cancelling are final.
- A step with a payment enters the history, and leaves the sheet, the verdicts and the limits as they were. It never moves the balance in favor of whoever took it (src/model/balance.stet).
- Only a stay's two people add to its history, in their own names. An entry is never edited, and stays as long as the stay does. Each change to the purchases or the last day adds one.
- Entries in the history count toward their author's daily limit, and can't take them past it.

It's only tested which spellings are the same address, that Confirm makes a payment count and Deny doesn't, and that a refusal is the only entry that's left out of the daily limit. So is what an entry in the history says, including that a correction's shows all that changed.

### Deciding, being refused and privacy
These are proved of today's calls, so a new call would need claims of its own.
- **The owner decides on the sheet that they were shown.** The page says which handing in it showed, and accepting or returning succeeds only if that's still the current one (src/review.stet). One handing in always has the same purchases and verdicts (src/model/shown_sheet.stet). A payment can still move the balance meanwhile.
- **The checks refuse only what they should.** Anyone who may act at the sheet's current stage is let in, and both people may deal with payments at every stage (src/access.stet). The checks in src/model/ then pass every valid limit, request, answer, withdrawal, cost, correction, return, payment and step with a payment, up to a stay's limits. That the whole call then succeeds, unless the day's limit is reached or the server is full, is only tested.
- **A change touches only what it's about.** Answering or withdrawing a request leaves the other requests alone. Correcting, removing or offering to pay for a purchase leaves the other costs and offers alone, and a step with a payment leaves the other payments.
- **A stay is private.** Only its owner and its sitter can open it (`access.open`). The compiler checks that nothing else looks inside a saved stay, apart from the rules, the indexes and the calls for an invitation.
- **The notes for the sitter are private.** Nobody but the stay's two people learns anything of them by trying to open it, or from an invitation (src/privacy.stet). Once the sheet is accepted, the sitter learns nothing of them from opening it either, and the owner still gets them. It's only tested that the list of invitations, the replies to changes and the mail give nothing away, and that the notes leave a screen that's already open.

## What's only checked or tested
Two things are checked at run time, and aren't proved of every mutation: only staff can set someone else's name, and no purchase is dated later than the present. The second is proved of recording and correcting.

The rest is only tested. That includes how much of a limit or a request is shown as left, the end of silence that's shown, whether a request is listed as waiting or its silence as ended, the list of stays, which addresses can be invited, the preview of a cost, the mail, the download and everything on the page.
- The sheet and the balance are compared with slow models on generated stays, and inviting is compared with joining on generated addresses.
- src/state.tests breaks each rule on a stay, its payments or its history on purpose.
- Generated cases try the order of mail under faults at the relay and restarts, line breaks in all that a mail quotes, receipts' names, corrections, and times around a change of the clocks in five zones.
- Scenes run the real page against the real server. They cover two people acting at once, stale screens, lost replies, crashes and strangers.
- The scripts in test/ fill a stay to its limits on the built server, and refuse a request once its memory is full.

## Known limits
These four faults are known, and haven't been fixed.
- **A request in the last minute can promise a time that's too late.** The page rounds the end of a wait up to a whole minute. If the wait ends in the last minute of silence, it says that the request will be allowed from the very time that silence ends, and a purchase at that time is unapproved.
- **After an early acceptance, a request goes on saying that silence allows it.** Requests are shown as they stood when the sheet was accepted, even once the stay is over. No money is at stake, since the stay is closed.
- **A correction's preview can leave out its warning.** It warns only if more of the other purchases would be unapproved in all. So it says nothing when a correction frees one purchase and pushes another over by as much, though the owner can then return a different one.
- **An invisible character in a name can reverse the text after it.** If a purchase's name ends in the right-to-left override, U+202E, then $910.00 reads as 00.019$ in the form for returning parts, and its entry in the history runs backward. The totals are right.

The app also doesn't protect against these.
- **A sitter can give a false time.** The time of a purchase is the sitter's word, and is only checked against when the purchase was first entered. One that's entered after a refusal but dated before it is marked "Entered late". So is one that's entered after silence has ended but dated before that. Nothing marks one that was made during a wait and is first entered with a later time, and if it was removed and entered again, only the history shows that. Either way the owner can't return what had permission at the time given.
- **A browser may be in another time zone.** A typed time is read in the browser's zone, which may not be the home's, or where the purchase was made. A time that the clocks skip is moved forward.
- **Someone can be wrong about who paid.** Whether a purchase was charged to the owner is the sitter's word. The owner can't return it for that, so they write, and hold off accepting, since it can't be corrected afterward. Nor can the app make anyone confirm money that they were given, or cancel a payment that its receiver recorded by mistake.
- **The two may never agree.** The sheet then stays open, and shows what isn't in dispute.
- **Mail can be lost, and the server can be down.** A wait runs from posting, so it can end though the owner was never told, or couldn't answer. The owner is warned of that where they choose the wait. A mail that's held up is dropped once one about a later step with the same thing has been tried, even if that one is then lost. Mail is handed to the relay in order, but may be reordered beyond it.
- **The server's clock may run ahead.** A stay that changed meanwhile keeps the later time until the server catches up, which can end its silence. Until then a refusal or a lower limit is dated ahead too, so it stops a purchase that's entered as "Just now", but not one whose time is typed, which is marked "Entered late". A wait that ended by the wrong clock stays ended, and a newer one stands still.
- **A photo can give away where it was taken.** A receipt is kept as it came, with any location that it holds.
- **Many accounts could fill the server.** Anyone may join, and one account can add some tens of megabytes a day. Changes to a last day are limited only by the daily limit, and each makes its stay a little larger and slower to judge.

## Finding your way
- src/model/ has the rules, as functions on plain values. Start with request.stet, judging.stet and ledger.stet.
- src/state.stet has what's saved, and src/access.stet says who may see and do what. Most other files in src/ export what the page calls.
- src/notices.stet queues the mail about a stay, and the files named mail_*.stet word it, keep it in order and send it.
- site/ is the page, and share/ has the types that both sides use.
- Each feature has its tests beside it, and src/helpers/ has what they share.

The page uses Stet's look, data table, dialogs, tabs, toasts, uploads and icons. It leaves out the combobox, since each choice is among a few options that are better all in view, and extra/zoomable, since a receipt isn't shown in the page, and may be a PDF. Payments are cards, as requests are, and not a data table, since each may have a long note and buttons of its own.

## Putting it online
Stet's pages are experimental.

For a hosting service, run `stet release --verify --target x86_64-linux-gnu` and then `stet deploy docker`, which adds a Dockerfile and out/backup. Ship everything in out/, and give it these settings. `stet doc DEPLOY BACKUPS` has the rest.
- HOST=0.0.0.0 serves other machines, and PORT is 8080 by default. HOSTS lists the names that people call it by, separated by commas, such as notes.example.com or a router's nas.lan or nas.fritz.box. The server refuses any other, apart from an address or a local name such as localhost.
- STET_BEHIND_PROXY=https says that a proxy in front of it handles TLS. With no proxy, as on a local network, set it to `none`. Passwords and cookies then travel unencrypted.
- DATA is the folder that it saves in, which has to be on a disk that lasts. After the first start, set DATA_THERE=1, so that it won't start empty if that disk is missing. Back it up with `out/backup --from FOLDER --to NEW_FOLDER`, and never with cp.
- ADMIN_EMAIL and ADMIN_PASSWORD add an admin. Use an address that's yours, since its mail can reset the password. If no admin can sign in, a new address adds another.
- SMTP is the mail relay's HOST:PORT, and SMTP_LOGIN is user:password@HOST if it needs a login. MAIL_FROM is the sender's address, and SITE_URL is where a mail's links lead. The relay has to offer SMTPUTF8 to reach an address such as zoë@example.com. Without these settings nobody can join, and no owner is told of a request. To try the built server on your own machine, set SMTP=log, which prints the mail.

Nobody has to be in charge. An admin, if you add one, gives roles and disables accounts at /people, and can demote or disable any other admin. Neither admins nor staff can see a stay.

## Upgrading
Take a backup before you upgrade. An earlier release may not start on data that a later one has written, so going back needs that backup. Upgrade while the mail relay is healthy, so that little mail is left in the queue.

Whatever an earlier release saved or queued still works, with these differences.
- **The proofs don't cover the upgrade.** It's only tested that an older stay's verdicts stay the same, and the proof that an owner decides on the sheet that they were shown doesn't apply to it.
- **Silence once had no end.** In a stay that was saved then, it runs at least until the stay's last change before the upgrade, even if the stay was over by then. That holds for a purchase that's entered afterward too.
- **Payments once weren't recorded.** A purchase from then counts as paid by the sitter, and an accepted stay on which anything is owed isn't settled until the payment is recorded.
- **The history once didn't keep a purchase's requests.** An entry from then doesn't show them.
- **Mail once wasn't kept in order.** Any that's still queued from then gains its time, but keeps its wording, and isn't put in order with other such mail. One that a later step could undo, such as an approval's, is dropped once newer mail has been tried about any request, any payment or the sheet, as the case may be, in that stay.
