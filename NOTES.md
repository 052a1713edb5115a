# Notes

## Rules that always hold

### Who may see and do what
- Only a stay's owner and its sitter can see it, and nobody is both. Someone who is invited sees the invitation, with its dates and limits, and nothing more.
- The notes for the sitter are kept from them until they accept the invitation, and again once the sheet is accepted. Their screen then says that the notes are hidden, and they keep the sheet, the receipts and the discussion.
- Only the owner edits the details, invites, sets limits and the wait, answers requests, and accepts or returns the sheet. Only the sitter asks, withdraws, changes purchases or receipts, and hands in the sheet. Nobody else changes a stay, except that whoever has confirmed the invited address can accept or decline.
- Only those two write in the discussion or add to the history, and nobody can edit either. The history shows each change to the last day or to a purchase. A correction's entry has everything that changed, before and after, including the year and the requests in their order.

### Permission
- Every cent of a purchase is in exactly one of the four groups, by the permission that was in force when it was made, in whatever order the costs are entered.
- A purchase uses the approved requests that it names, then those allowed after silence, and then the limit. A request never covers more than was asked for, however many purchases name it.
- Silence permits a purchase only if the request's full wait had passed with no refusal, and the stay wasn't over by the last day then in force. A wait of "Until I answer" never passes. README.md has the one exception, under Upgrading.
- Only adding, correcting or removing a cost changes how a purchase is judged. Nothing that the owner does later changes it. Nor does who paid, which leaves the "Entered late" marks alone too.
- An owner can refuse an open request even if they've reached their daily limit, or the server's memory is too full for other changes.
- A stay begins with nothing but its first terms and last day. A request, an answer, a limit, a last day or a payment is dated when it's saved.
- No purchase is dated in the future, or moved to after it was first entered. Each says truly when its cost was entered or last changed, and no two in a stay share an id.

### The sheet
- The owner can return only unapproved parts. Whatever had permission is always in the owner's share.
- The owner decides on the sheet that they were shown. Purchases and receipts can't change while it's handed in, and an accepted sheet never changes.

### Payments and the balance
- Only a stay's two people record payments, in their own names, once it has a sitter. No payment is edited or removed.
- A payment counts only on its receiver's word, and stops counting only on its payer's, so nobody's step moves the balance in their own favor. Its receiver confirms or denies it while it's waiting, and its payer cancels it whether it's waiting or counted. Denying and cancelling are final, and silence never confirms one.
- Each step with a payment enters the history, counts toward the daily limit and mails the other person.
- No payment changes a verdict, what's left of a limit or request, or an accepted sheet. Payments work at every stage, and never stop the owner from deciding on the sheet that they were shown.
- Both people see the same balance. It's the owner's share, less purchases charged to the owner, less counted payments to the sitter, plus counted payments to the owner.
- A stay is "Settled" just while its sheet is accepted, nothing is owed and no payment is waiting.

### Mail
- No mail reverses an answer. Mail about one request, one payment, the sheet, the limits and wait, or the last day never goes out after mail about a later step with the same thing, whoever each is for. It's sent first or dropped, so the later one waits only for a mail that the relay is taking at that moment.
- Nothing that someone typed can pass for the app's words. A request's mail says whether a wait is running before anything that the sitter typed. A note comes after the app's own sentences and link, with each line marked as quoted, and a name or a purpose stays on one line.

## Other rules

### Stays
- One person can own one stay and sit another. A stay has one sitter. Until they accept, the owner can invite someone else or delete the stay, and afterward neither.
- An invitation takes any address that joining takes, in any script. It's open to the account that signs in with that address, so case doesn't matter but an accent does. If there's none, it's open to one whose domain is the same in ASCII, as müller.de is xn--mller-kva.de.
- The list of stays has the balance of each that has a sitter, and says when a payment awaits the reader's answer. Settled stays go last, and an accepted one that isn't settled stays among the others.

### Limits, requests and silence
- A limit is for the whole stay, in each category, and a request asks for more on top of it. An unapproved amount doesn't use up a limit that's raised later.
- A limit, an answer or a last day applies from the very instant that it's saved, and a purchase at the instant that a wait ends is allowed. So an approval doesn't reach back, though the owner can pay for an earlier purchase by accepting the sheet. The stay's first day is only a reminder.
- Each request keeps the wait that was in force when it was posted, including one that's asked again after a refusal or after the stay.
- The owner may approve less than was asked, and silence then doesn't cover the rest. They may refuse even after approving, or after the wait. That ends the request for later purchases, for good, and so does the sitter's withdrawing it.
- A request needs the owner's answer if its wait is "Until I answer", or wouldn't end before silence does. It counts as waiting until it's approved, refused or withdrawn, and wherever it or that wait is described, the app says so and gives no deadline. The history and the mail describe it as it was when it was posted.
- The end of silence is shown beside the wait, on the stay's first screen, in the invitation and in the forms. From then on, each purchase's reasons and preview say that the stay was over. A request that silence had allowed says that silence has ended, has nothing left and doesn't count as waiting, unless the sheet was accepted first. It can still be answered or withdrawn, and an approval counts what silence had covered as used.
- A new last day that's already past ends silence as it's saved, unless that had ended before, and that's the end that is shown. A later one brings silence back for every unanswered request, though not for what was bought in between. So one that only came too late is allowed at once if its wait has passed. The form for the last day and that request's mail both say so, and the owner can refuse it first.

### Purchases
- Purchases use a limit or a request in the order that they were bought, so entering an earlier one can push a later one over.
- Two requests of one kind are used in the order that the purchase names them, and one that gave no permission at the time is passed over. Its reasons and its preview go in the order of use, and say if a request that gave permission had all been used by earlier purchases, even one that it didn't need.
- A purchase is marked "Entered late" if, by the time that it was entered or changed, a permission that it uses had been ended or lowered. So is one that comes before a recorded purchase in its category which uses such a permission, since it may have pushed that one onto it. The end of silence counts as ending one. A permission that has been given again in full by then, as by an approval or a later last day, doesn't count. A wholly unapproved purchase is never marked.
- A purchase was paid by the sitter, which includes spending cash that they were given, unless they say that it was charged to the owner's card or account. The sheet shows which, and so does the download's last column. Changing it is a correction.
- The history numbers requests from 1, in the order that they were asked, since two may have the same purpose. If a correction moves a time within one minute, its entry also gives both times in full, in UTC. The entries for recording and removing have the year and the requests too.
- A purchase can have one receipt, a picture or a PDF. A picture opens in a tab of its own, and a PDF is downloaded. Each is given under a name that ends in its real kind, which is receipt.pdf for a PDF whose name didn't.

### Times
- Times are shown in the reader's own time zone. One that's typed means the start of its minute, so the end of a wait is shown rounded up to the next. README.md has a known limit of that, in the last minute of silence.
- If a typed time happens twice in the browser's zone, nothing is previewed or saved until the sitter has chosen which they mean, and they choose again if they type another. A correction that leaves the time alone keeps it, and can choose the other. Any time on the page that happens twice says which it is. The download doesn't, so that a spreadsheet still reads its cell as a time.
- A stay's own clock never runs backward. If the server's is set back, waits in that stay stand still until it has caught up, and each change meanwhile is dated a microsecond after the last.

### Settling up
- The sitter may offer to pay some or all of an unapproved part. An offer stands until it's changed, even if that part goes away and comes back.
- A sitter can hand in an empty sheet, and can take one back until the owner has answered it. Returning some parts doesn't accept the others. Only a whole sheet is accepted, and that closes the stay to everything but messages and payments.
- A payment may have a note. One that its receiver records counts at once, and one that its payer records waits. Both people see every payment, newest first, with where it stands.
- The balance says who owes whom, or "Nothing is owed". Until acceptance it's labelled "if accepted", and if the owner is asked to pay anything unapproved, it's also shown with that left out. The owner sees it as they confirm accepting, but agrees only to their share, so a payment can still move it.

### Mail
- Each person is mailed when the other accepts the invitation, asks, withdraws, answers, changes the terms or the last day, writes, hands in or answers the sheet, or takes a step with a payment. Nobody is mailed when an invitation is declined or a sheet is taken back.
- Each mail about a stay says when its step was taken, in UTC and to the minute, which is the time of its entry in the history.
- Mail of one kind never waits behind a heap of another. A newer mail of the same kind about the sheet, the limits or the last day replaces one that's still queued, so the mail about a change of limits gives them all.

### How much is allowed
- A stay holds up to 500 purchases, 200 requests and 500 sets of limits, and a purchase names up to 10 requests.
- A payment is from 0.01 to 1,000,000. Each person records up to 100 in a stay, including those that were denied or cancelled, and can still confirm, deny and cancel after that.
- A receipt is up to 10 MB, and a person can keep 1 GB or 5,000 of them.
- In a day, by UTC, a person sends up to 20 invitations, and adds up to 3,000 entries to the histories of all their stays. A return counts once for each part.
