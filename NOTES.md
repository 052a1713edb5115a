# Notes

## Open questions
The brief leaves these open. Each says what the app does today. Questions 2, 3, 5, 7 and 8 can cost someone money, so they need an answer before a release.

1. **Is a limit for one purchase or for the whole stay?** For the whole stay, in each category.
2. **Does a request ask for a total, or for more?** For more, on top of the limit. A purchase uses up the limit first, and then the requests that the sitter says it was for. So with a limit of 200, an approved X-ray for 150 and then a checkup for 200 leave 150 unapproved, unless the checkup names the X-ray's request too. In the other order, nothing is unapproved. The alternative is to use a named approval before the limit.
3. **Whose word is the time of a purchase?** The sitter's, since costs are handed in later, and every edit of it is kept in the history. So a purchase that's entered after a refusal, but dated before it, keeps its permission. The sheet points that out to the owner, but they can't return it. Nothing points out a purchase that was made during a wait and is first entered with a later time. If it was removed and entered again, only the history shows that. The alternative is to let the owner return a part whose time they doubt.
4. **Does an approval reach back to a purchase that came before it?** No. The purchase stays unapproved, and the owner can pay for it by accepting the sheet.
5. **May a sitter ask again after a refusal?** Yes. The new request has a full wait of its own, so the owner has to refuse that one too. Nor can an owner end a stay, so its sitter can go on asking after the last day, for any amount. The alternative is that silence stops counting after the last day, or in a category once the owner says so.
6. **What if the two never agree?** The sheet stays open. The app shows what isn't in dispute, and moves no money.
7. **What if the server's clock runs ahead, and is then put right?** A stay that changed meanwhile keeps the later time until the server catches up, so that no decision comes before a recorded purchase. Until then a refusal or a lower limit is dated ahead too. It stops a purchase that's entered as "just now", but not one whose time is typed. Such a purchase is marked "Entered late". A wait that ended by the wrong clock stays ended, and a newer one stands still. The alternative is to go by the server's time, which can put a refusal before a purchase that's already recorded.
8. **Is it silence if the owner was never told, or couldn't answer?** Yes. A wait runs from when the request is posted, even if its mail is late or lost, or the server is down. The alternative is to start it once the mail has gone, and pause it during an outage.
9. **Should anyone be able to join?** They can. One account can still add some tens of megabytes a day, so many accounts could fill the server. The alternative is that staff invite everyone.
10. **Should a sitter keep the owner's notes once the sheet is accepted?** They do, and the owner can no longer edit them, even if they say where the key is. The alternative is to hide them when the stay closes.

## Rules that always hold

### Who may see and do what
- Anyone may join. The same person can be the owner of one stay and the sitter of another, but never both of the same one.
- Only a stay's owner and its sitter can see it. Someone who is invited sees the invitation, with its dates and limits, and nothing more. Above all, they can't learn the notes for the sitter until they accept. The site's staff manage accounts, and can't see stays.
- Nobody else changes a stay, except that whoever has confirmed the invited address can accept or decline.
- Only the owner edits the details, invites a sitter, sets limits and the wait, answers requests, and accepts or returns the sheet.
- Only the sitter asks to spend more, withdraws a request, records or corrects purchases, and hands in the sheet.
- Only the sitter changes a receipt, and not while the sheet is handed in or accepted.
- Both can write in the discussion, and nobody else. Nobody can edit it, or the history of what was done, which gains an entry with each change to the purchases.

### Permission
- Every cent of a purchase is in exactly one of four groups: within the limit, approved, allowed after silence, or unapproved.
- A purchase is judged by the permission that was in force when it was made, in whatever order the costs are entered.
- Silence is permission only if the full wait passed before the purchase, and the owner hadn't refused by then.
- An owner can refuse an open request even if they've reached their daily limit, or the server's memory is too full for other changes.
- A request never covers more than was asked for, however many purchases name it.
- Nothing that the owner does later, such as refusing or lowering a limit, changes how a recorded purchase is judged. Nor does anything that the sitter does, apart from adding, correcting or removing a cost.
- A request, an answer or a limit is dated when it's saved, and neither earlier nor later. No purchase is dated in the future, and a stay begins with nothing but its first terms.
- A purchase says truly when its cost was entered or last changed, and no two in a stay share an id. It can't be moved to a time after it was first entered.

### The sheet
- The owner can return only unapproved parts. Whatever had permission is always owed.
- The owner decides on the sheet that they were shown. Purchases can't change while it's handed in.
- An accepted sheet never changes.

## Other rules
- A request keeps the wait that was in force when it was posted.
- The owner may approve less than was asked. Silence then doesn't cover the rest.
- The owner may refuse a request even after approving it, or after its wait is over. That ends it for later purchases, for good. So does the sitter's withdrawing it.
- A purchase at the very instant that the wait ends is allowed. An answer or a new limit also applies from its very instant.
- A time that's typed means the start of that minute, so the end of a wait is shown rounded up to the next one. Times are shown in the reader's own time zone.
- An unapproved amount doesn't use up a limit that's raised later.
- Limits apply from when they're saved. The dates of the stay are only a reminder.
- Entering an earlier purchase uses the limit first, so it can push a later one over.
- A purchase is marked "Entered late" if, by the time that it was entered or changed, a permission that it uses had been ended or lowered. So is one that comes before a recorded purchase in its category which uses such a permission, since it may have pushed that one onto it. A wholly unapproved one is never marked.
- The sitter may offer to pay some or all of an unapproved part themselves. The owner then owes that much less. An offer stands until it's changed, even if the unapproved part goes away and comes back.
- A stay has one sitter. Until they accept, the owner can invite someone else or delete the stay, and afterward neither.
- A sitter can take back a sheet until the owner has answered it, and can hand in an empty one.
- Returning some parts doesn't accept the others. Only a whole sheet is accepted, and that closes the stay.
- Each person is mailed when the other asks, answers, changes the terms, writes, or hands in or answers the sheet. Mail of one kind never waits behind a heap of another. Nobody is mailed when an invitation is declined.
- A stay holds up to 500 purchases, 200 requests and 500 sets of limits. A purchase names up to 10 requests, and a person sends up to 20 invitations a day.
- A person adds up to 3,000 entries a day to the histories of all their stays, by planning, asking, recording, writing and so on. A return counts once for each part. Days are in UTC.
- A purchase can have one receipt, a picture or a PDF of up to 10 MB, and a person can keep 1 GB or 5,000 of them. A photo is kept as it came, with any location that it holds.
- A stay's own clock never runs backward. If the server's is set back, waits in that stay stand still until it has caught up, and each change meanwhile is dated a microsecond after the last.
