# Reviews

## 2027-01-08, of 55b27cc

Three bugs were seen. Each case starts afresh, with the curators ann, bo and cy, and a specimen of 1,000 mg.

### Bugs, worst first

**1. A weighing deducts the same material twice if a waiting return is then rejected or withdrawn.**
- Input: request 1, for 400 mg, is approved. All 400 mg comes off, but the cut is typed as 300 mg, so a return of 100 mg waits. Request 2, for 100 mg, gets 2 of 3 votes. The manager weighs the specimen, and records the true 600 mg. The return is plainly wrong, so the manager withdraws it.
- Right answer: 600 mg remains, and it should weigh 600 mg, since only 400 mg ever left it. The ticket says that the books agree with the balance and that no difference is counted twice, and README.md said that this one "can't be counted again".
- What it did: 500 mg remains. The screen says "It should weigh 500 mg" above "Last weighed … at 600 mg", with no warning. Request 2 needs 3 of 3, though it would really leave half. The weighing's form warns about awaited cuts, but not about waiting returns. A curator's rejecting the return leaves the same 500 mg.

**2. A curator can take a colleague's name by adding characters that can't be seen.**
- Input: under his account, bo changes his name to `nna` between U+202E and U+202C, or to `ann` followed by U+2800. He then votes.
- Right answer: "Someone else has that name.", as for `ann` followed by U+200B. NOTES.md says that nobody is given another account's name, whatever its invisible characters.
- What it did: both were saved. In Chromium, the roll call has two curators called "ann", and the request's history says "ann voted against request 1", though she hasn't voted. The change of name is in the minutes, but not in that history. With U+202E and no U+202C, the rest of his entry is drawn backward: ".1 tseuqer rof detov ann".
- Catalog numbers have the same fault. `1` followed by U+2800 was recorded beside `1`.

**3. "Bar raised" is missing when a corrected original amount raises the bar.** This one is small.
- Input: request 1 is entered for 400 mg, and needs a majority. The original amount is corrected to 600 mg.
- Right answer: it's marked "Bar raised". NOTES.md says so of any request whose bar "is higher than when its amount was asked for".
- What it did: it says "Unanimity: needs 3 of 3", with no mark in the list and no notice on its screen. Its votes are rightly set aside.

### For the owner to decide
Each of these was seen, and may be deliberate.
- **Weighing between a cut and its record deducts the sample twice.** With 400 mg approved, a reading of 600 mg and then a cut of 400 mg leave 200 mg. The form warns of it, and a confirmed return puts it right.
- **A high reading corrects nothing,** though the ticket asks it to. That's an open question in NOTES.md. With only an uncut approval in the ledger, a reading of 1,010 mg points to a return that can't be entered, and the original amount is fixed. The notice also goes at the next change: after reading 950 mg against 900 mg, a loss of 1 mg hides it.
- **A reading that's short by more than remains isn't saved,** so the most alarming readings miss the minutes. That's the other open question. One is 399.99 mg while 400 mg awaits its cut.
- **The minutes can't tell two specimens of one name apart.** Weighing "Dodo" no. 1 and "Dodo" no. 2 gives the same words for each weighing and each loss, with no catalog number or link. The minutes are the only record of an earlier weighing that added no line.
- **One manager can get round a curator who hasn't voted.** Making cy an observer, finalizing 600 mg on two votes and seating cy again all went through. So did inviting a new curator to confirm a return of 600 mg. README.md says so.
- **Letters of another alphabet also give a colleague's name,** as `ann` with a Cyrillic "а" does. NOTES.md allows that.
- **A first weighing can be refused needlessly.** If another manager changes the figure while the specimen's screen is open, a form that's opened a minute later shows the new figure, and still says "this has changed since you opened it". A second try works.

### What else was tried, with no bug found
- On the built server: calls by a visitor, an observer, a curator and another site; 100 races of eight weighings, each of which saved exactly one; five kills during weighings, each followed by a repeat of the last call; the largest amounts, and figures out of range; and formulas in the spreadsheet. Finalizing 600 of 900 waiting requests together took 0.7 s.
- On the page: English and German ways of typing a reading, double clicks, going back or offline during the warning, lost replies, a weighing while a curator writes or a manager orders requests, bad addresses, markup in a note, and a phone's width.
- Accounts: inviting an address that's in use, an invitation left for 100 days, and disabling someone whose screen is open.
- Not settled: with a tab open, one simulated wait of 15, 31 or 40 days stopped with "The page sent more than 1000 requests with no time passing", and one of 13 or 29 days didn't. That may come from the simulated clock's jumps, so it isn't counted as a bug.
