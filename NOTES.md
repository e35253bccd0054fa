# Notes

## Open questions
None.

## Rules that must always hold

### Who may see and do what
- A visitor sees nothing but the forms for signing in. Nobody joins without an invitation.
- Everyone who is signed in sees every specimen, request, vote, reason and decision. An observer only
  reads, apart from changing their own name and password.
- Only a curator votes, only in their own name, and only while the request is waiting. They have one
  vote on it, and always give a reason. A manager has no vote.
- Only a manager records specimens, cuts, losses and weighings, enters, changes, finalizes or closes
  requests, and enters or withdraws returns.
- Only a curator confirms or rejects a return. Whoever entered it can't confirm it, even after becoming
  a curator.
- Only a manager invites people, gives roles, disables accounts and sees email addresses.

### Names and catalog numbers
- Nobody is given a name that another account has, even a disabled or invited one. Anyone may keep or
  respell their own, even if they already share it.
- No specimen is given a catalog number that another has, or that another gave up once its ledger had
  a line. The one that gave it up can take it back, and its screen shows its former numbers.
- Both are compared without regard to capitals, spacing, kind of dash or invisible characters. A
  character that's drawn as a blank counts as a space.
- An account's new name, or a new catalog number, is refused if nothing in it is visible, or if it has
  an invisible character that changes the direction of text. Those are Unicode's twelve controls for
  that and, among right-to-left letters, any blank that would swap the words, such as U+2800 or a tab.
  Joiners, as in Persian, are allowed. One that's already saved stays until it's changed.

### Votes
- If at least half of the original material would remain, approval takes more than half of all the
  curators. Exactly half of the material is enough, and exactly half of the curators isn't. If less
  would remain, it takes every curator. Abstaining, like not voting, doesn't lower the bar.
- "All the curators" is everyone who has that role when the request is decided and isn't disabled,
  including one who is only invited, along with its kept seats. Nothing is approved while there are none.
- **Kept seats.** Taking off a curator who opposed or abstained never helps that request pass. However
  they leave, they keep a seat on each waiting request where their latest vote opposes or abstains, even
  if it was set aside. The seat withholds approval until the request is decided or they return, and they
  can't vote meanwhile. An approval keeps no seat, and only counts while its curator is on the committee.
- **Setting votes aside.** The votes on a waiting request stop counting, its history says why, and the
  curators are asked again, in just these cases:
  - The request is edited.
  - Its specimen's original amount, name or catalog number is changed, even in its capitals. The form
    warns of that.
  - A confirmed return takes it from unanimity to a majority, or makes it fit again. So confirming a
    return never, by itself, makes a request pass.
- When requests are finalized together, each is judged on what the one before it left.
- A request is declined only when too little remains, or it would fail even if every curator who hasn't
  voted approved. An empty committee can't decline one that fits.
- A decision is final. Nobody changes the request or its votes afterward.

### The ledger
- What remains is the original, less approvals, excesses and losses, plus confirmed returns. The ledger
  has a line for each of those, in order, and lines never change. The bar is judged only on what remains.
- Material never falls below zero, so an excess or a loss is refused if it's more than remains. The very
  last of it can be given, if every curator agrees.
- A ledger's first line fixes its specimen's original amount, and keeps it from being deleted. No return
  undoes that. From then on, what remains only rises when a curator confirms a return.
- An approval deducts exactly the amount that was voted on, once, as it's made. It then awaits its cut,
  which is recorded once, as 0 mg or more, with a reason if it differs. An excess is deducted at once,
  and a shortfall becomes a waiting return, entered by that manager.
- A loss has a reason, and is deducted at once.
- A return has a reason, and is against a loss or a sample that's been cut. Nothing gets back more than
  it took, counting any excess, and both its confirmed and its waiting returns.
- A return changes nothing until one curator confirms it. Rejecting or withdrawing it takes a reason,
  and frees its amount to be entered again. The first answer is final.
- **Weighings.** A specimen should weigh what remains, plus its samples that await their cut, plus its
  waiting returns. A reading is 0 mg or more, and its note is optional.
  - It's only saved if that figure is still the one that its manager saw, so no difference is counted
    twice. Otherwise they're told to look again.
  - A low reading is a loss like any other, of exactly the difference, whose line shows the reading and
    the note. It's refused if that's more than remains.
  - No weighing deducts anything while its specimen has a waiting return. The form names those returns
    beforehand, and so does the refusal.
  - Any other reading adds no line and no material. After a high one, the manager is pointed to a
    return, or to the original amount while the ledger is empty.

### The record
- A decision keeps who sat, whose seats were kept, who made it, when, the material there was, and its
  specimen's name and catalog number. Its screen, the past decisions and the spreadsheet give that name
  and number, and the screens add the present ones where they differ.
- Each vote, decision, cut, loss, weighing, return, answer to a return, change to the committee and
  change of name is put in the minutes as it's made, under the name of whoever made it. A weighing's
  entry has its reading, what it should have weighed and its note, and any loss has its own after that.
- So is each time that someone becomes or stops being a manager, including by an invitation, its
  withdrawal, disabling, enabling or ADMIN_EMAIL. One who is invited counts, and one who is disabled
  doesn't.
- A new entry that names a specimen also gives the catalog number that it has then.
- Nothing in the minutes is ever changed or removed.

## Other rules that a user would notice

### Specimens and requests
- Amounts are in milligrams, to two decimal places, from 0.01 mg up to 1,000 metric tons.
- A specimen that has any request can't be deleted.
- The list of specimens can be sorted by the date of the last weighing. Those that have never been
  weighed come last either way.
- "Enter a request" lists up to 50 specimens whose name or number has what's typed, and says so if there
  are more. One whose whole number is typed comes first, compared as for duplicates.
- A request can't be entered for more than remains. Waiting requests reserve nothing, so together they
  may ask for more.
- In the row of votes, an approval is filled in, an abstention has a dash, and an objection a slash. A
  kept seat has the mark of its vote, and the roll call marks every voter who has left.
- A request is marked "Bar raised" if a deduction has made its bar higher than when its amount was asked
  for, or than when a return last set its votes aside. Its history says what raised it, and its roll call
  shows which votes were cast when more was left.
- Finalizing never turns a request down, so one that falls short keeps waiting. If any of several that
  were shown as passing no longer does, none is finalized, and the manager is told why.
- A manager can withdraw any waiting request, and has to say why.
- A sample's "Taken (mg)" is its approved amount, plus any excess, less its confirmed returns. A cut that
  was typed too low, or a return that was confirmed by mistake, is put right by a loss, which isn't in it.
- Any manager can withdraw a return, and any curator can reject one, even the one who entered it.

### Questions before a change
- Before any deduction, a manager is told what will be left and whose bar will rise. If that has changed
  by the time they agree, they're asked again. Two who agree at the same moment aren't, and the second
  deduction is judged on what the first left.
- Before confirming a return, a curator is told whose votes it will set aside. If that list has changed
  by the time they agree, nothing is confirmed, and they're told to look again.
- Someone who leaves the site with a question open is told nothing. One who had agreed, and had no answer
  yet, is warned that their change may not have been saved. So is one who leaves while the page is still
  fetching the figures for its question.

### People
- The screens show people by their present names. The minutes keep the name that an author had, with the
  present one beside it. Inviting someone again under another name counts as a change of name.
- Withdrawing an invitation frees its name. An invitation outlasts the manager who sent it.
- A manager whom ADMIN_EMAIL adds is called "Collections manager", with a number after it if that's in use.
- A manager can demote or disable another manager, but not themselves.

### Mail
- A curator is emailed when a request is entered, has its votes set aside or comes to need every curator,
  unless their approval of it still counts. The mail has the figures and a link, and no names.
- Every curator is emailed about an excess, and about a return unless it's answered before the mail goes.
  A loss only sends mail about the requests whose bar it raises.
- A curator who is taken off the committee is emailed, even if they were disabled or have since been
  seated again, unless they never accepted their invitation.

### What an earlier build saved
- An approval from before cuts were recorded counts as cut exactly, and a decision that was saved without
  its specimen's name and number shows the present ones.
- An objector who left before seats were kept has one too, so an upgrade can raise what a request needs.
- Changing a specimen's name or number under an early build set no votes aside, and reserved no number.
