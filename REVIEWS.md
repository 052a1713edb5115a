# Reviews

## 2027-01-09, at 0c6206b
No bug turned up in the server's judging, its sums or who can see what. The four below were seen on the page. Only the first gives a wrong verdict in ordinary use, and that's on one night a year.

**Tried in scenes, some in Chromium:** the edges of a wait and of the end of silence, both changes of the clocks, years from 0 to 9999, amounts typed in German and English, corrections, lost replies, reloads, closing a purchase while its receipt uploads, accepting a sheet that was handed in again, an outage, a server clock that ran ahead, and a phone.

**Tried on the built server:** a stranger, odd text in the download, look-alike addresses, a long history, a restart, 510 purchases from six callers at once against 200 requests, and open, handed-in and accepted stays that the previous release had saved. A real mail relay and a full disk weren't tried.

### Bugs, worst first
Unless it says otherwise, each is a new stay from March 1 to 14, 2027, which Olive owns and Sam sits, with a wait of 4 hours, a limit of 60 for pet food and none for the garden. Times are in UTC.

1. **In the hour that repeats when the clocks go back, a purchase made after the wait is unapproved.**
   - **Input:** the last day is December 1, and Sam's browser is in America/New_York. At 02:10 UTC on November 7, 2027, he asks for 80 for the garden, and gets no answer. The page says that it will be allowed "from Nov 7, 1:11 AM". He buys for 80 at 1:25 AM EST, which is 06:25 UTC. That morning he records it as "Earlier", 2027-11-07 01:25, and names the request.
   - **Right:** 80 allowed after silence, since 4 hours and 15 minutes had passed (SPEC.md). If the app can't tell which 1:25 he means, it shouldn't pick one without a word.
   - **Seen:** 80 unapproved, with no warning, and no way to type the second 1:25. The purchase says "bought Nov 7, 2027, 1:25 AM", and its reason is that the request "had no answer yet, and its wait ran until Nov 7, 1:11 AM". The deadline doesn't say which 1:11 it means either.
2. **The history misreports a correction that changes a verdict.** It's the owner's only record of what the sitter edited.
   - **Input A:** on March 1 Sam asks for 50 for the garden. On March 2 he records "Plants" for 50, naming no request, so it's unapproved. In one edit he ticks the request and "It was charged to Olive's card or account".
   - **Right:** the entry says that he changed which requests it was for, as it does when that's his only change. That's what took away Olive's right to return it, and NOTES.md says that changing who paid changes no verdict.
   - **Seen:** it becomes 50 allowed after silence, and the entry is only "Sam corrected “Plants” from paid by the sitter to charged to the owner".
   - **Input B:** on March 2 Sam records "Kibble" for 40, bought 2026-03-02 08:00, so it's unapproved. He corrects the year to 2027.
   - **Right:** the entry shows that the time changed. NOTES.md says that every edit of it is kept in the history.
   - **Seen:** it becomes 40 within the limit, and the entry's two halves are the same: "corrected “Kibble” ($40.00, Pet food, bought Mar 2, 8:00 AM) to “Kibble” ($40.00, Pet food, bought Mar 2, 8:00 AM)".
3. **A request in the last minute promises a time at which silence has already ended.**
   - **Input:** at 07:59:20 on March 15, Sam asks for 50 for the garden. At 12:05 he records two purchases that name it, typed as 11:59 and 12:00.
   - **Right:** the ticket's case 3 has a request at 07:59 count down to 11:59, and allow a purchase at 11:59. Whatever time the page gives, a purchase at that time has to be allowed.
   - **Seen:** "With no answer, it will be from Mar 15, 12:00 PM, until the stay is over." Both purchases are unapproved. The scene for case 3 passes because it asks at 07:58:59.
4. **After an early acceptance, a request goes on saying that silence allows it.** The last session noticed this too. No money is at stake, since the stay is closed.
   - **Input:** on March 10 Sam asks for 300 for the vet. The sheet is handed in and accepted on March 14, and he opens the stay on March 20.
   - **Right:** the request says that silence has ended, with nothing left. The ticket and NOTES.md both say so, and neither excepts an accepted stay.
   - **Seen:** "Allowed after silence … $0.00 used, $300.00 left", on the same screen as "Silence ended on Mar 15, 12:00 PM".

### Known gaps, for the owner to decide
README.md or NOTES.md names each of these. Each was tried, and could hurt someone.

**They can cost the owner:**
- **A later last day allows a request that "needs your answer"** (open question 1). Sam asked for 5,000 on March 16, after the stay. On March 17 Olive moved the last day to March 18, and a purchase of 5,000 was allowed after silence at once. The form warns of this, but doesn't list the requests.
- **Removing a purchase and entering it again hides that it came too soon.** One of 900 was recorded an hour into the wait. Entered again after the wait, it was allowed after silence, with no mark on the sheet.
- **A purchase that's dated before a refusal can't be returned.** One of 900, entered a day after the refusal, was marked "Entered late", and returning it was refused.
- **An upgraded stay still takes new purchases under silence** (open question 2). In one that ended on December 14 and was last changed on January 9, a purchase of 400 that was entered after the upgrade, and dated just before that change, was allowed and marked. The question only speaks of spending that was already recorded.
- **A wait runs through an outage.** The server was down for the whole of one, and 900 was then allowed after silence.
- **A mistake on who paid, or on who sits, is final.** An accepted sheet can't be taken back to correct the payer, and a stay can't be deleted once the wrong person has accepted it.

**They can cost the sitter:**
- **An approval doesn't reach back.** Sam bought for 80 during the wait, and Olive then approved the 80. It stayed unapproved, and a second purchase of 80 was approved.
- **A typed time means the start of its minute.** Olive approved at 10:00:10, so a purchase later in that minute, typed as 10:00, was unapproved.
- **The order of ticking two requests decides a later verdict, and the form doesn't show it.** With A and B for 50 each, one purchase of 50 named A and then B. A second of 50 that named only A was unapproved, though B was unused.
- **An offer can lie hidden.** Sam offered 100 of a bill of 300, and corrected the bill to 150. The offer and its form were no longer shown, apart from the history. When he entered an earlier bill, he was paying 100 again.
- **A server clock that ran ahead can end silence for the whole stay.** One purchase was recorded while it read March 20. Back on March 2, the stay said that silence had ended, and a purchase of 900 under a request whose wait had passed was dated March 20 and unapproved. README.md names the clock, but not this effect.
- **Only the payer can undo a mistaken receipt of money.** Sam recorded receiving 3,000, and couldn't cancel it.
