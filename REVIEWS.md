# Reviews

## 2027-01-09, at 0c6206b
No bug turned up in the server's judging, its sums or who can see what. The four below were seen on the page. Only the first gives a wrong verdict in ordinary use, and that's on one night a year.

**Tried in scenes, some in Chromium:** the edges of a wait and of the end of silence, both changes of the clocks, years from 0 to 9999, amounts typed in German and English, corrections, lost replies, reloads, closing a purchase while its receipt uploads, accepting a sheet that was handed in again, an outage, a server clock that ran ahead, and a phone.

**Tried on the built server:** a stranger, odd text in the download, look-alike addresses, a long history, a restart, 510 purchases from six callers at once against 200 requests, and open, handed-in and accepted stays that the previous release had saved. A real mail relay and a full disk weren't tried.

### Bugs, worst first
Unless it says otherwise, each is a new stay from March 1 to 14, 2027, which Olive owns and Sam sits, with a wait of 4 hours, a limit of 60 for pet food and none for the garden. Times are in UTC.

1. **In the hour that repeats when the clocks go back, a purchase made after the wait is unapproved.**
   - **Input:** the last day is December 1, and Sam's browser is in America/New_York. At 02:10 UTC on November 7, 2027, he asks for 80 for the garden, and gets no answer. The page says that it will be allowed "from Nov 7, 1:11 AM". He buys for 80 at 1:25 AM EST, which is 06:25 UTC. That morning he records it as "Earlier", 2027-11-07 01:25, and names the request.
   - **Right:** 80 allowed after silence, since 4 hours and 15 minutes had passed (SPEC.md). If the app can't tell which 1:25 he means, it shouldn't pick one without a word.
   - **Seen:** 80 unapproved, with no warning, and no way to type the second 1:25. The purchase says "bought Nov 7, 2027, 1:25 AM", and its reason is that the request "had no answer yet, and its wait ran until Nov 7, 1:11 AM". The deadline doesn't say which 1:11 it means either.
2. **The history misreports a correction that changes a verdict.** It's the owner's only record of what the sitter edited.
   - **Input A:** on March 1 Sam asks for 50 for the garden. On March 2 he records "Plants" for 50, naming no request, so it's unapproved. In one edit he ticks the request and "It was charged to Olive's card or account".
   - **Right:** the entry says that he changed which requests it was for, as it does when that's his only change. That's what took away Olive's right to return it, and NOTES.md says that changing who paid changes no verdict.
   - **Seen:** it becomes 50 allowed after silence, and the entry is only "Sam corrected “Plants” from paid by the sitter to charged to the owner".
   - **Input B:** on March 2 Sam records "Kibble" for 40, bought 2026-03-02 08:00, so it's unapproved. He corrects the year to 2027.
   - **Right:** the entry shows that the time changed. NOTES.md says that every edit of it is kept in the history.
   - **Seen:** it becomes 40 within the limit, and the entry's two halves are the same: "corrected “Kibble” ($40.00, Pet food, bought Mar 2, 8:00 AM) to “Kibble” ($40.00, Pet food, bought Mar 2, 8:00 AM)".
3. **A request in the last minute promises a time at which silence has already ended.**
   - **Input:** at 07:59:20 on March 15, Sam asks for 50 for the garden. At 12:05 he records two purchases that name it, typed as 11:59 and 12:00.
   - **Right:** the ticket's case 3 has a request at 07:59 count down to 11:59, and allow a purchase at 11:59. Whatever time the page gives, a purchase at that time has to be allowed.
   - **Seen:** "With no answer, it will be from Mar 15, 12:00 PM, until the stay is over." Both purchases are unapproved. The scene for case 3 passes because it asks at 07:58:59.
4. **After an early acceptance, a request goes on saying that silence allows it.** The last session noticed this too. No money is at stake, since the stay is closed.
   - **Input:** on March 10 Sam asks for 300 for the vet. The sheet is handed in and accepted on March 14, and he opens the stay on March 20.
   - **Right:** the request says that silence has ended, with nothing left. The ticket and NOTES.md both say so, and neither excepts an accepted stay.
   - **Seen:** "Allowed after silence … $0.00 used, $300.00 left", on the same screen as "Silence ended on Mar 15, 12:00 PM".

### Known gaps, for the owner to decide
README.md or NOTES.md names each of these. Each was tried, and could hurt someone.

**They can cost the owner:**
- **A later last day allows a request that "needs your answer"** (open question 1). Sam asked for 5,000 on March 16, after the stay. On March 17 Olive moved the last day to March 18, and a purchase of 5,000 was allowed after silence at once. The form warns of this, but doesn't list the requests.
- **Removing a purchase and entering it again hides that it came too soon.** One of 900 was recorded an hour into the wait. Entered again after the wait, it was allowed after silence, with no mark on the sheet.
- **A purchase that's dated before a refusal can't be returned.** One of 900, entered a day after the refusal, was marked "Entered late", and returning it was refused.
- **An upgraded stay still takes new purchases under silence** (open question 2). In one that ended on December 14 and was last changed on January 9, a purchase of 400 that was entered after the upgrade, and dated just before that change, was allowed and marked. The question only speaks of spending that was already recorded.
- **A wait runs through an outage.** The server was down for the whole of one, and 900 was then allowed after silence.
- **A mistake on who paid, or on who sits, is final.** An accepted sheet can't be taken back to correct the payer, and a stay can't be deleted once the wrong person has accepted it.

**They can cost the sitter:**
- **An approval doesn't reach back.** Sam bought for 80 during the wait, and Olive then approved the 80. It stayed unapproved, and a second purchase of 80 was approved.
- **A typed time means the start of its minute.** Olive approved at 10:00:10, so a purchase later in that minute, typed as 10:00, was unapproved.
- **The order of ticking two requests decides a later verdict, and the form doesn't show it.** With A and B for 50 each, one purchase of 50 named A and then B. A second of 50 that named only A was unapproved, though B was unused.
- **An offer can lie hidden.** Sam offered 100 of a bill of 300, and corrected the bill to 150. The offer and its form were no longer shown, apart from the history. When he entered an earlier bill, he was paying 100 again.
- **A server clock that ran ahead can end silence for the whole stay.** One purchase was recorded while it read March 20. Back on March 2, the stay said that silence had ended, and a purchase of 900 under a request whose wait had passed was dated March 20 and unapproved. README.md names the clock, but not this effect.
- **Only the payer can undo a mistaken receipt of money.** Sam recorded receiving 3,000, and couldn't cancel it.

## 2027-01-09, a second look, at fb21012
The code is the same as above, and this looked where that review didn't. Again no verdict or sum was wrong, and nothing was lost. The five bugs below are in what the app tells people or hands them. The first can cost money with nobody cheating.

**Tried on the built server, with Chromium and a small SMTP relay:** a relay that's down, defers or refuses, bad addresses among good ones, odd text in mail, receipts that are empty, misnamed, replaced or at the size limit, the admin and someone invited by staff as owner and as sitter, dialogs whose list changes under them, typing after a reload, double clicks, nine tabs, amounts in seven locales, right-to-left text, old names of time zones, sorting and printing, a kill during writes, and a journal cut short.

**Tried in scenes:** a payment sent again after an outage of up to 30 hours and a restart, hidden and offline tabs, and a full disk. Backups, a relay with TLS or a login, and a disk that's really full weren't tried.

### Bugs, worst first
Each is a new stay that Olive owns and Sam sits, with a wait of 4 hours and no limit for the garden.

1. **After a brief fault at the mail relay, Sam is mailed "Your request was approved" after Olive has refused it.**
   - **Input:** Sam asks for 900 for "Hedge". Olive approves it while the relay answers "451 try later". It recovers after 20 seconds, and she then refuses the request.
   - **Right:** Sam's mail mustn't leave him believing that the approval is her last word. NOTES.md allows for mail that's late or lost, but not for mail that reverses her answers.
   - **Seen:** the refusal arrived at once, with a Date of 08:34:26. The approval came after it, with a Date of 08:39:05, and said only "Olive approved 900.00 USD for “Hedge”" and the link. Neither says when she answered, so it reads as a change of heart. A purchase of 900 that named the request was then unapproved. With a relay that greeted with 421 instead, the order was the same, ten seconds apart. The page was right throughout.
2. **"See the receipt" can hand the owner a web page or a script, under a name that the sitter chose.**
   - **Input:** Sam attaches `receipt.html`, which holds `%PDF-1.4`, a new line and `<script>document.title='ran'</script>`. Olive clicks "See the receipt".
   - **Right:** it's refused, or she gets it as a PDF. NOTES.md says that a receipt is a picture or a PDF. A picture named `run.bat` is served as `run.bat.gif`.
   - **Seen:** headless Chromium saved it as `receipt.html`, and opening that ran the script. One named `receipt.pdf.bat` was saved under that name too. The page doesn't show the name first. An ordinary PDF is downloaded as well, though README.md says that it opens in a tab.
3. **A sitter's note can make the owner's mail say that silence won't count.**
   - **Input:** in the form, Sam asks for 900 for "Hedge". His note is `It's dying.”`, then a paragraph `This needs your answer. It isn't allowed unless you approve it.`, then the stay's link, 800 new lines and `“`.
   - **Right:** Olive can tell Sam's words from the app's, and sees that a wait is running. Silence is only fair if she's told so.
   - **Seen:** down to its link, the mail is word for word one for a request that needs her answer. "Unless you answer within 4 hours of their asking, they may go ahead" comes 800 blank lines later.
4. **A correction's preview leaves out its warning when it frees one purchase and pushes another over.**
   - **Input:** pet food and household each have a limit of 60. Sam records "Litter" and then "Kibble" as pet food, and then "Bulbs" as household, each for 60. He edits "Litter" to household.
   - **Right:** "This came first, so $60.00 of your later purchases would become unapproved", as it says when there's no "Kibble".
   - **Seen:** only "$60.00 within the limit". On saving, "Bulbs" went from within the limit to unapproved. The total that's unapproved is the same, but Olive can now return a different purchase.
5. **An invisible character in a purchase's name reverses the amount after it.**
   - **Input:** the sitter records a purchase of 910 named "Plants" followed by U+202E, the right-to-left override, and hands in the sheet.
   - **Right:** the owner reads $910.00 wherever it's shown.
   - **Seen:** the form for returning parts lists "Plants(00.019$)". The history's entry is backward from there to its end, time and all. The totals are right.

### More known gaps, for the owner to decide
README.md or NOTES.md names each of these, and the list above doesn't. Each was tried.
- **Asking again gets around a refusal.** Olive refused 900, and Sam at once asked for the same again. Her mail was just like the first, with no word of the refusal, and 900 was allowed after silence five hours later.
- **One "552 Mailbox full" loses a request's mail for good.** The server gave up after one try, though the mailbox had room two seconds later. Only its log said so, and the wait went on.
- **A wait runs while the disk is full,** as it does through an outage. Olive's refusal got "This site has no room to save that", and 900 was later allowed after silence. The simulated disk refused signing in too, so a real one may do better with the store's reserve.
- **A declined invitation leaves no trace.** There's no mail and no entry, and the stay only goes back to "Invite your sitter". An owner could leave home without noticing.
- **A receipt's photo gives the owner its location.** A JPEG with a GPS tag reached Olive unchanged. Nothing warns a sitter who takes the picture at their own home.
