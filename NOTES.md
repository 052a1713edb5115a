# Notes

## Open questions
None.

## Rules that always hold

### Who may see and do what
- Anyone may join, with no invitation. The same person can be the owner of one stay and the sitter of another, but never both of the same one.
- Only a stay's owner and its sitter can see it. Someone who is invited sees the invitation, with its dates and limits, and nothing more. Above all, they can't learn the notes for the sitter until they accept. The site's staff manage accounts, and can't see stays.
- Once the sheet is accepted, only the owner can learn the notes from the app. The sitter's screen says that they're hidden, and the sitter keeps the sheet, the receipts and the discussion.
- Nobody else changes a stay, except that whoever has confirmed the invited address can accept or decline.
- Only the owner edits the details, invites a sitter, sets limits and the wait, answers requests, and accepts or returns the sheet.
- Only the sitter asks to spend more, withdraws a request, records or corrects purchases, and hands in the sheet.
- Only the sitter changes a receipt, and not while the sheet is handed in or accepted.
- Both can write in the discussion, and nobody else. Nobody can edit it, or the history of what was done, which gains an entry with each change to the purchases or the last day.
- The history shows every change to a purchase. A correction's entry has everything that changed, before and after, including the year and the requests that it names, in their order. An entry from an earlier release doesn't have the requests.

### Permission
- Every cent of a purchase is in exactly one of four groups: within the limit, approved, allowed after silence, or unapproved.
- A purchase is judged by the permission that was in force when it was made, in whatever order the costs are entered.
- A purchase takes nothing from the limit while a request that it names, and that gave permission at the time, still has room.
- Silence is permission only if the full wait passed before the purchase, and the owner hadn't refused by then.
- Nothing is ever allowed after silence through a request posted under "Until I answer".
- Silence never permits a purchase that's made when the stay is already over. That's from noon UTC on the day after the last day, going by the last day that was in force at the purchase. The one exception is a stay saved by a release in which silence had no end. There it runs at least until the stay's last change in that release, even for a purchase that's entered afterward.
- Limits and approvals don't depend on the stay's dates.
- An owner can refuse an open request even if they've reached their daily limit, or the server's memory is too full for other changes.
- A request never covers more than was asked for, however many purchases name it.
- Nothing that the owner does later, such as refusing, lowering a limit or changing the last day, changes how a recorded purchase is judged. Nor does anything that the sitter does, apart from adding, correcting or removing a cost.
- A request, an answer, a limit or a last day is dated when it's saved, and neither earlier nor later. No purchase is dated in the future, and a stay begins with nothing but its first terms and last day.
- A purchase says truly when its cost was entered or last changed, and no two in a stay share an id. It can't be moved to a time after it was first entered.

### The sheet
- The owner can return only unapproved parts, even if they doubt the time of a purchase. Whatever had permission is always in the owner's share.
- The owner can't return a purchase for naming the wrong payer. They write, and hold off accepting until it's corrected.
- The owner decides on the sheet that they were shown. Purchases can't change while it's handed in.
- An accepted sheet never changes.
- Who paid for a purchase makes no difference to how it's judged. Changing that is a correction, but changes no verdict or "Entered late" mark.

### Payments and the balance
- Only a stay's two people record payments, in their own names, once it has a sitter. Each is dated when it's saved.
- A payment counts only on its receiver's word, and stops counting only on its payer's. So nobody's step with a payment moves the balance in their own favor, and silence never confirms one.
- Only its receiver confirms or denies a payment, while it's waiting. Only its payer cancels one, whether it's waiting or counted. Denying and cancelling are final, and no payment is edited or removed.
- Each step with a payment enters the history, counts toward the daily limit and mails the other person.
- No payment changes a verdict, what's left of a limit or request, or an accepted sheet. Payments work at every stage, and never stop the owner from deciding on the sheet that they were shown.
- Both people see the same balance. It's the owner's share, less purchases charged to the owner, less counted payments to the sitter, plus counted payments to the owner.
- A stay is "Settled" just while its sheet is accepted, nothing is owed and no payment is waiting.

### Mail
- No mail reverses an answer. Mail about one request, one payment, the sheet, the limits and wait, or the last day never goes out after mail about a later step with the same thing, whoever each is for. It's sent first, or dropped.
- No mail hides that a wait is running. A request's mail says whether one is before anything that the sitter typed.
- In every mail, a note comes after the app's own sentences and link, with each line marked as quoted. A name or a purpose stays on one line.

## Other rules
- A limit is for the whole stay, in each category. A request asks for more, on top of it.
- A purchase uses the approved requests that it names, then those allowed after silence, and then the limit. The rest is unapproved. Two requests of one kind go in the order that it names them, and one that gave no permission at the time is passed over. Its reasons and its preview go in that order too, and say if a request that gave permission had all been used by earlier purchases, even one that this purchase didn't need.
- A request keeps the wait that was in force when it was posted.
- A request posted under "Until I answer" waits until it's approved, refused or withdrawn. Wherever it or that wait is described, the app says that it needs the owner's answer, and gives no deadline or countdown.
- A request whose wait wouldn't end before silence does is described in the same way, and counts as waiting. The history and the mail describe it as it was when it was posted.
- A request that silence had allowed says, once the stay is over, that silence has ended. It has nothing left, and doesn't count as waiting. Either kind can still be approved, refused or withdrawn, and an approval counts what silence had covered as used.
- The end of silence is shown beside the wait, on the stay's first screen, in the invitation and in the forms. The reasons and the preview of every purchase from then on say that the stay was over.
- A new last day applies from when it's saved, as a limit does. If it's already past, silence ends at that moment, unless it had ended before, and that's the end that is shown. If it reopens a stay that was over, silence counts again from that moment, and not for what was bought in between.
- A later last day brings silence back for requests that are still unanswered. That includes one that needed the owner's answer only because it was asked too late, which is allowed at once if its wait has passed. The form for the last day and that request's mail both say so, and the owner can refuse it first.
- A wait runs from when the request is posted, even if its mail is late or lost, or the server is down. The owner is told so where they choose the wait.
- A sitter may ask again after a refusal, and after the stay's last day. The new request has a wait of its own.
- An approval doesn't reach back to a purchase that came before it. The owner can pay for that by accepting the sheet.
- The owner may approve less than was asked. Silence then doesn't cover the rest.
- The owner may refuse a request even after approving it, or after its wait is over. That ends it for later purchases, for good. So does the sitter's withdrawing it.
- A purchase at the very instant that the wait ends is allowed. An answer or a new limit also applies from its very instant.
- The time of a purchase is the sitter's word, and every edit of it is kept in the history. So one that's entered after a refusal, but dated before it, keeps its permission.
- A time that's typed means the start of that minute, so the end of a wait is shown rounded up to the next one. Times are shown in the reader's own time zone.
- If a typed time happens twice in the browser's zone, nothing is previewed or saved until the sitter has chosen which they mean, and they choose again if they type another. A correction that leaves the time alone keeps it, and can choose the other. Any time on the page that happens twice says which it is. The download doesn't, so that a spreadsheet still reads its cell as a time.
- An unapproved amount doesn't use up a limit that's raised later.
- Limits apply from when they're saved. The first day of the stay is only a reminder.
- Purchases use a limit or a request in the order that they were bought, so entering an earlier one can push a later one over.
- A purchase is marked "Entered late" if, by the time that it was entered or changed, a permission that it uses had been ended or lowered. So is one that comes before a recorded purchase in its category which uses such a permission, since it may have pushed that one onto it. The end of silence counts as ending one. A permission that has been given again in full by then, as by an approval or a later last day, doesn't count. A wholly unapproved purchase is never marked.
- The history numbers requests from 1, in the order that they were asked, since two may have the same purpose. If a correction moves a time within one minute, its entry also gives both times in full, in UTC. The entries for recording and removing have the year and the requests too.
- The sitter may offer to pay some or all of an unapproved part themselves. The owner's share is all that was spent, less those offers. An offer stands until it's changed, even if the unapproved part goes away and comes back.
- A purchase was paid by the sitter, which includes spending cash that they were given, unless they say that it was charged to the owner's card or account. That goes for those saved before the app asked, too. The sheet shows which, and so does the download's last column.
- A payment is from 0.01 to 1,000,000, and may have a note. One that its receiver records counts at once, and one that its payer records waits. Both people see every payment, newest first, with where it stands.
- Each person records up to 100 payments in a stay, including those that were denied or cancelled. They can still confirm, deny and cancel after that.
- The balance says who owes whom, or "Nothing is owed", and never gives a negative amount. Until acceptance it's labelled "if accepted", and if the owner is asked to pay anything unapproved, it's also shown with that left out of their share. Accepting agrees to those parts, so that second figure then goes.
- The owner is shown the balance as they confirm accepting. They agree only to their share, so a payment can still move the balance, then or later.
- The list of stays has the balance of each that has a sitter, and says when a payment awaits the reader's answer. Settled stays go last. An accepted one that isn't settled stays among the others, even if it was accepted before payments could be recorded.
- An invitation takes any address that joining takes, in any script. It's open to the account that signs in with that address, so case doesn't matter but an accent does. If there's none, it's open to one whose domain is the same in ASCII, as müller.de is xn--mller-kva.de.
- A stay has one sitter. Until they accept, the owner can invite someone else or delete the stay, and afterward neither.
- A sitter can take back a sheet until the owner has answered it, and can hand in an empty one.
- Returning some parts doesn't accept the others. Only a whole sheet is accepted, and that closes the stay to everything but messages and payments.
- If the two never agree, the sheet stays open. The app shows what isn't in dispute, and moves no money.
- Each person is mailed when the other asks, answers, changes the terms or the last day, writes, hands in or answers the sheet, or takes a step with a payment. Mail of one kind never waits behind a heap of another. Nobody is mailed when an invitation is declined.
- Each mail about a stay says when its step was taken, in UTC and to the minute. That's the time of its entry in the history.
- A mail that hasn't gone is dropped once a later step's has been tried, so a later one waits only for one that the relay is taking at that moment. A newer mail of the same kind about the sheet, the limits or the last day replaces one that's still queued. So the mail about a change of limits also gives them all.
- A stay holds up to 500 purchases, 200 requests and 500 sets of limits. A purchase names up to 10 requests, and a person sends up to 20 invitations a day.
- A person adds up to 3,000 entries a day to the histories of all their stays, by planning, changing a last day, asking, recording, writing and so on. A return counts once for each part. Days are in UTC.
- A purchase can have one receipt, a picture or a PDF of up to 10 MB, and a person can keep 1 GB or 5,000 of them. A photo is kept as it came, with any location that it holds.
- A receipt is given under a name that ends in its real kind, whenever it was attached. A PDF whose name doesn't end in .pdf is given as receipt.pdf.
- A stay's own clock never runs backward, even after the server's ran ahead. If the server's is set back, waits in that stay stand still until it has caught up, and each change meanwhile is dated a microsecond after the last. A wait that ended by the wrong clock stays ended.
