# Reviews

## 2027-01-08, of 55b27cc

Three bugs were seen. Each case starts afresh, with the curators ann, bo and cy, and a specimen of 1,000 mg.

### Bugs, worst first

**1. A weighing deducts the same material twice if a waiting return is then rejected or withdrawn.**
- Input: request 1, for 400 mg, is approved. All 400 mg comes off, but the cut is typed as 300 mg, so a return of 100 mg waits. Request 2, for 100 mg, gets 2 of 3 votes. The manager weighs the specimen, and records the true 600 mg. The return is plainly wrong, so the manager withdraws it.
- Right answer: 600 mg remains, and it should weigh 600 mg, since only 400 mg ever left it. The ticket says that the books agree with the balance and that no difference is counted twice, and README.md said that this one "can't be counted again".
- What it did: 500 mg remains. The screen says "It should weigh 500 mg" above "Last weighed … at 600 mg", with no warning. Request 2 needs 3 of 3, though it would really leave half. The weighing's form warns about awaited cuts, but not about waiting returns. A curator's rejecting the return leaves the same 500 mg.

**2. A curator can take a colleague's name by adding characters that can't be seen.**
- Input: under his account, bo changes his name to `nna` between U+202E and U+202C, or to `ann` followed by U+2800. He then votes.
- Right answer: "Someone else has that name.", as for `ann` followed by U+200B. NOTES.md says that nobody is given another account's name, whatever its invisible characters.
- What it did: both were saved. In Chromium, the roll call has two curators called "ann", and the request's history says "ann voted against request 1", though she hasn't voted. The change of name is in the minutes, but not in that history. With U+202E and no U+202C, the rest of his entry is drawn backward: ".1 tseuqer rof detov ann".
- Catalog numbers have the same fault. `1` followed by U+2800 was recorded beside `1`.

**3. "Bar raised" is missing when a corrected original amount raises the bar.** This one is small.
- Input: request 1 is entered for 400 mg, and needs a majority. The original amount is corrected to 600 mg.
- Right answer: it's marked "Bar raised". NOTES.md says so of any request whose bar "is higher than when its amount was asked for".
- What it did: it says "Unanimity: needs 3 of 3", with no mark in the list and no notice on its screen. Its votes are rightly set aside.

### For the owner to decide
Each of these was seen, and may be deliberate.
- **Weighing between a cut and its record deducts the sample twice.** With 400 mg approved, a reading of 600 mg and then a cut of 400 mg leave 200 mg. The form warns of it, and a confirmed return puts it right.
- **A high reading corrects nothing,** though the ticket asks it to. That's an open question in NOTES.md. With only an uncut approval in the ledger, a reading of 1,010 mg points to a return that can't be entered, and the original amount is fixed. The notice also goes at the next change: after reading 950 mg against 900 mg, a loss of 1 mg hides it.
- **A reading that's short by more than remains isn't saved,** so the most alarming readings miss the minutes. That's the other open question. One is 399.99 mg while 400 mg awaits its cut.
- **The minutes can't tell two specimens of one name apart.** Weighing "Dodo" no. 1 and "Dodo" no. 2 gives the same words for each weighing and each loss, with no catalog number or link. The minutes are the only record of an earlier weighing that added no line.
- **One manager can get round a curator who hasn't voted.** Making cy an observer, finalizing 600 mg on two votes and seating cy again all went through. So did inviting a new curator to confirm a return of 600 mg. README.md says so.
- **Letters of another alphabet also give a colleague's name,** as `ann` with a Cyrillic "а" does. NOTES.md allows that.
- **A first weighing can be refused needlessly.** If another manager changes the figure while the specimen's screen is open, a form that's opened a minute later shows the new figure, and still says "this has changed since you opened it". A second try works.

### What else was tried, with no bug found
- On the built server: calls by a visitor, an observer, a curator and another site; 100 races of eight weighings, each of which saved exactly one; five kills during weighings, each followed by a repeat of the last call; the largest amounts, and figures out of range; and formulas in the spreadsheet. Finalizing 600 of 900 waiting requests together took 0.7 s.
- On the page: English and German ways of typing a reading, double clicks, going back or offline during the warning, lost replies, a weighing while a curator writes or a manager orders requests, bad addresses, markup in a note, and a phone's width.
- Accounts: inviting an address that's in use, an invitation left for 100 days, and disabling someone whose screen is open.
- Not settled: with a tab open, one simulated wait of 15, 31 or 40 days stopped with "The page sent more than 1000 requests with no time passing", and one of 13 or 29 days didn't. That may come from the simulated clock's jumps, so it isn't counted as a bug.

## 2027-01-08, a second review, of 2160dd3

This one looked where the first didn't: mail, upgrades, a large register, damaged data, and the forms other than the weighing's. One small bug was seen. The code hasn't changed, so the three above are still open.

### Bug

**4. "Enter a request" can't find a specimen by its exact catalog number, if 50 earlier ones match too.**
- Input: record 50 specimens named "Ammonite", numbered `A 101` to `A 150`, and then one more, numbered `A 1`. Under "Enter a request", type `A 1`.
- Right answer: `A 1` is offered. The field says "Find the specimen by its name or catalog number", and that's the whole of its number.
- What it did: it listed `A 101` to `A 150`, without `A 1`, and with no word that any were left out. Enter chose `A 101`. `Ammonite A 1` gave the same list, and `A1`, or `A 1` with a space after it, gave "No specimen in the register matches." The button on the specimen's own screen is a way round it.

### For the owner to decide
Each of these was seen, and may be deliberate. The curators are ann, bo and cy, and the specimen has 1,000 mg.
- **The original amount can be raised far above a weighing, with no warning.** After a reading of 1,000 mg, it was changed to 10,000 mg. A request for 1,000 mg, which is all that the balance found, then said "Leaves 9,000 mg" and passed on 2 of 3. The specimen's screen gives both figures, but doesn't say that they disagree, as it does for a high reading. The ticket allows the correction.
- **A manager can have a request declined though it has the votes.** ann and bo approved 100 mg, and cy opposed. Making bo an observer, declining it and seating him again all went through. It's on record as "Declined", which is meant as the committee's answer. README.md says that such a curator can be removed, but not that it can turn the result this way.
- **A new curator isn't told of the requests that are already waiting.** With 43 waiting, di got only her invitation, though she counted on each from then on. README.md says that curators are emailed when a request needs them, but NOTES.md's list of mails leaves this out.
- **A cut that really went beyond what remains can't be recorded.** With 400 mg and 600 mg approved, a first cut of 430 mg is refused until the second has been recorded as 570 mg and its return confirmed. The ticket on cuts asked for the refusal, but the message doesn't give that way out.
- **The spreadsheet puts an apostrophe before most catalog numbers,** as in `'D 1` and `'NHMUK PV R 1204`, so they won't match the museum's own lists. It keeps them from being read as dates, and a test expects it, but neither README.md nor NOTES.md mentions it.
- **Spaces don't count in a catalog number,** so `Z 1 23` and `Z 12 3` can't both be recorded. NOTES.md has the rule.

### What else was tried, with no bug found
- Mail, through a relay on this machine: one curator's address refused or deferred, which held up nobody else's; the relay down across a restart, after which each curator got one mail; odd addresses; and no mail settings at all.
- Upgrades: data written by 0301920 and by 5a47718, opened directly and by way of later builds, with a departed objector and two look-alike catalog numbers. Decisions and minutes were kept, and going back was refused with nothing lost.
- Data: a journal that was cut short, emptied, missing or changed by a byte, each of which stopped the server from starting; a second server on one folder; a full or failing disk; and the clock set back, which kept the minutes in order.
- Eight callers at once entering, voting, finalizing, cutting, losing and returning. The ledger's 663 lines added up, and the minutes had the approvals and losses in the same order.
- In Chromium: 30,000 specimens, whose list opened in about a second; nine windows at once; dragging requests into another order; and long names and links at three widths.
- In scenes: votes, edits, declines and finalizings that another person overtakes; Back and reload with a form open; a lost reply to a loss, and a second press; and a request's amount in six locales.
- The first review's "more than 1000 requests" depends on how the simulated clock jumps. Waits of 15 and 20 days fail with `jumps: 50` and pass with `jumps: 7`, and 15 days passes with the tab hidden or offline. It isn't counted as a bug.
- Not tried: out/backup and the Dockerfile, since `stet deploy` needs a tool that this machine lacks. `stet release --verify` built the release, but couldn't verify it for the same reason.
