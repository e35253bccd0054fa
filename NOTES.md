# Notes

## Open questions
Each says what the app does until the owner decides.

- **May someone whose saved name is "Ann" followed by U+2800 respell it as "Ann"?** It now counts as a
  name that they share with Ann, and anyone can respell their own. So they may, and it's in the minutes.
- **Should a specimen's or a researcher's name be refused for a character that changes direction?**
  Only accounts' names and catalog numbers are. Such a name can turn the rest of its entry in the
  minutes backward, including the catalog number.

## Rules that must always hold

### Who may see and do what
- A visitor sees nothing but the forms for signing in. Nobody joins without an invitation.
- Everyone who is signed in sees every specimen, request, vote, reason and decision. No vote is secret.
- An observer only reads, apart from changing their own name and password.
- Only a curator votes, only in their own name, and only while the request is waiting.
- Only a collections manager records specimens, and enters, changes, finalizes or closes requests.
  A manager has no vote.
- Only a manager records a cut, a loss or a weighing, or enters or withdraws a return. Only a curator
  confirms or rejects one, and whoever entered it can't confirm it, even after becoming a curator.
- Only a manager invites people, gives roles, disables accounts and sees email addresses. One manager
  appoints curators alone.
- Nobody is given a name that another account has, even a disabled or invited one. Names are compared
  as catalog numbers are. Two that already share a name keep it, and anyone can respell their own.
- Invisible characters never give anyone a colleague's name, or a specimen another's number. A new
  name or catalog number is refused if nothing in it is visible, or if it has an invisible character
  that changes the direction of text. One that's already saved stays until it's changed.

### Votes and material
- If at least half of the original material would remain, approval takes more than half of all the
  curators. Exactly half of the material is enough, and exactly half of the curators isn't.
- If less than half would remain, approval takes every curator.
- "All the curators" is everyone who has that role when the request is decided and isn't disabled,
  including one who is only invited, along with any seats that are kept on that request.
- Nothing is approved while there are no curators.
- Taking a curator who opposed or abstained off the committee never helps that request pass. However
  they leave, they keep a seat on each waiting request where their latest vote opposes or abstains,
  even if it was set aside. The seat counts among that request's curators, as withholding approval,
  until it's decided or they return. They can't vote meanwhile. That includes those who left under
  an earlier build, so an upgrade can raise what a waiting request needs.
- A curator has one vote on a request, and always gives a reason.
- When requests are finalized together, each is judged on what the one before it left.
- Material never falls below zero. The very last of it can be given, if every curator agrees.
- An approval deducts exactly the amount that was voted on, once, as it's made.
- A specimen's first approval or loss fixes its original amount and keeps it from being deleted. No
  return undoes that.
- No specimen is given a number that another gave up after an approval or a loss. The one that gave it
  up can take it back, and its screen shows its former numbers. One that was given up under an
  earlier build isn't known, and is free.
- A decision is final. Nobody changes the request or its votes afterward.
- A vote only counts for the name and catalog number that its curator saw. Changing a request, or
  its specimen's name, catalog number or original amount, sets aside the votes cast on it. Votes on a
  specimen that was retyped under an earlier build still count, until the request is edited.
- A request is declined only when too little remains, or it would fail even if every curator who
  hasn't voted approved. A kept seat isn't one of those.

### The ledger
- What remains is the original, less approvals, excesses and losses, plus confirmed returns. The bar
  is judged only on that.
- The ledger has a line for each of those, in order. Lines never change.
- Once a ledger has a line, what remains only rises when a curator confirms a return that someone else
  entered.
- An approval awaits its cut, which is recorded once, as 0 mg or more, with a reason if it differs.
  An excess is deducted at once, and is refused if it's more than remains. A shortfall becomes a
  waiting return, entered by that manager. An approval that was saved before cuts were recorded
  counts as cut exactly.
- A loss has a reason, is from 0.01 mg up to what remains, and is deducted at once. The reason for
  one that a weighing found is its reading, with any note.
- A weighing is only saved against the figure that its manager saw for what the specimen should weigh,
  so no difference is counted twice.
- A reading below that figure is a loss of exactly the difference, and is refused if that's more than
  remains. Any other adds no line, so a high reading adds nothing.
- No weighing deducts anything while its specimen has a waiting return. A low reading is refused until
  each is confirmed, rejected or withdrawn.
- A return has a reason, and is against a loss or a sample that's been cut. Nothing gets back more than
  it took, counting any excess, and both its confirmed and its waiting returns.
- A return changes nothing until one curator confirms it. Rejecting or withdrawing it takes a reason.
  The first answer is final.
- Confirming a return never, by itself, makes a waiting request pass. It sets aside the votes on each
  that it takes from unanimity to a majority, or that fits again. Other votes stand.

### The record
- A decision keeps who sat, whose seats were kept, who made it, when, and the material there was.
- It also keeps its specimen's name and catalog number. Its screen, the past decisions and the
  spreadsheet give those, and the screens add the present ones where they differ. A decision that was
  saved without them shows the present ones.
- Each vote, decision, cut, loss, weighing, return, answer to a return, change to the committee and
  change of name is put in the minutes as it's made, under the name of whoever made it.
- So is each time that someone becomes or stops being a manager, including by an invitation, its
  withdrawal, disabling, enabling or ADMIN_EMAIL. One who is invited counts, and one who is disabled
  doesn't.
- A new entry that names a specimen also gives the catalog number that it has then.
- Nothing in the minutes is ever changed or removed.

## Other rules that a user would notice
- Amounts are in milligrams, to two decimal places, from 0.01 mg up to 1,000 metric tons.
- A specimen can't be given another's catalog number, whatever its capitals, spacing, kind of dash or
  invisible characters. A character that's drawn as a blank counts as a space. Letters of two
  alphabets that look alike do count as different.
- The characters that change direction are Unicode's twelve controls for it. In a name or number with
  right-to-left letters, so is a blank that would swap its words, such as U+2800 or a tab. Joiners, as
  in Persian, are allowed.
- Any change to a specimen's name or number sets votes aside, even one of capitals. The form warns of
  that, each waiting request's history gives both wordings, and the curators are emailed. Changing
  its collection or description sets nothing aside.
- A specimen can be deleted only while it has no requests and no losses.
- "Enter a request" lists up to 50 specimens whose name or number has what's typed, and says so if
  there are more. One whose whole number is typed comes first, compared as for duplicates.
- A request can't be entered for more than remains. Waiting requests reserve nothing, so together
  they may ask for more.
- A curator approves, opposes or abstains. Abstaining, like not voting, doesn't lower the bar.
  In the row of votes, an approval is filled in, an abstention has a dash, and an objection a slash.
  A kept seat has the mark of its vote.
- An approval stops counting when its curator leaves the committee, and counts again if they return
  while the request is still waiting. The roll call marks every voter who has left.
- So a manager can unseat a curator who approved, and then decline the request. The minutes show it.
- While a request has no curators and no kept seats, it can't be declined if it fits.
- Votes still count after an approval, an excess or a loss has raised the bar. The request shows which
  were cast when more was left, and a curator can change theirs. Only its history says what raised it.
- A request is marked "Bar raised" if its bar is higher than when its amount was asked for, or than
  when a return last set its votes aside. Correcting the original amount sets the votes aside, so it
  doesn't mark a request "Bar raised".
- A request that falls short keeps waiting. Finalizing never turns one down.
- A manager can withdraw any waiting request, and has to say why.
- Several requests for one specimen are finalized in the order that the manager chooses. If one that
  was shown as passing no longer does, none is finalized, and the manager is told why.
- Before finalizing, a manager is told what will be left and whose bar will rise. If that has changed
  by the time they agree, they're asked again. Two who agree at the same moment aren't, and the
  second request is judged on what the first left. The same goes for a loss or an excess.
- Someone who leaves the site with a question open is told nothing. One who had agreed, and had no
  answer yet, is warned that their change may not have been saved. So is one who leaves while the
  page is still fetching the figures for its question, before that has opened.
- Before confirming a return, a curator is told whose votes it will set aside. If that list has changed
  by the time they agree, nothing is confirmed, and they're told to look again.
- A specimen should weigh what remains, plus its samples that await their cut, plus its waiting returns.
- A reading is 0 mg or more, and its note is optional. If what the specimen should weigh isn't what the
  manager saw, nothing is saved, and they're told to look again. Only that figure is compared, so an
  approval or a confirmed return in between doesn't stop a weighing.
- The form for a weighing names the specimen's waiting returns beforehand, and so does the refusal of a
  low reading. A sample that awaits its cut only gets a warning.
- After a high reading, the manager is pointed to a return, or to the original amount while the ledger
  is empty.
- A weighing's loss has the same warning, emails and returns as any other, and its line shows the
  reading and the note. A weighing that adds no line doesn't fix the original amount, or keep the
  specimen from being deleted.
- The minutes give a weighing's reading, what it should have weighed, and the note. Any loss has its
  own entry after that.
- A specimen's screen gives the date and the reading of its last weighing, and who recorded it, by
  their present name. The list of specimens can be sorted by that date, and those that have never been
  weighed come last either way.
- A waiting return doesn't stop a request from being declined, even one that it would make fit.
- A cut that was typed too low, or a return that was confirmed by mistake, is put right by a loss,
  which doesn't show in that request's "Taken (mg)".
- A sample's "Taken (mg)" is its approved amount, plus any excess, less its confirmed returns. So a
  shortfall counts as taken until it's confirmed, and stays so if it's rejected or withdrawn.
- The spreadsheet puts an apostrophe before most catalog numbers, so that they aren't read as dates.
- Any manager can withdraw a return, and any curator can reject one, even the one who entered it. Its
  amount can then be entered again.
- The ledger shows people by their present names, as decisions do.
- Anyone can change their own name. The minutes record that, and old entries show their author's old
  name with the present one. They also record it when a manager invites someone again under another
  name.
- Withdrawing an invitation frees its name. A manager whom ADMIN_EMAIL adds is called "Collections
  manager", with a number after it if that's in use.
- A manager can demote or disable another manager, but not themselves.
- An invitation outlasts the manager who sent it.
- There's no daily limit on how much one person writes.
- A curator is emailed when a request is entered or changed, or comes to need every curator, unless
  they have already approved it. The mail has the figures and a link, and no names.
- A new curator isn't emailed about requests that were already waiting.
- Every curator is emailed about an excess, and about a return unless it's answered before the mail
  goes. A loss only sends mail about the requests whose bar it raises.
- A curator who is taken off the committee is emailed, even if they were disabled or have since been
  seated again, unless they never accepted their invitation.
