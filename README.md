# The Last of the Specimen

A museum's committee votes here on requests to cut samples from its specimens. Approval takes a majority of all the curators if at least half of the original material would remain, and every curator otherwise.

- **A collections manager** records specimens, enters requests and finalizes them, alone or together in an order that they can try out first. They also record what really came off for each sample, record losses and weighings, and enter returns.
- **Curators** vote and give their reasons. One of them confirms or rejects each return. They're emailed when a request or a return needs them, as when a bar has risen, when a cut goes beyond its approval, and when they're taken off the committee. A new curator isn't emailed about requests that were already waiting.
- **Everyone, including observers,** sees what each request would leave, the votes that it needs, each specimen's ledger, what it should weigh and when it was last weighed, the past decisions and the minutes.

A curator who opposes or abstains keeps their seat on that request even if they're taken off the committee. **That protection has a limit, since a manager appoints curators alone.** A manager can still add curators, remove one who hasn't objected, or withdraw a request and enter it again. They can unseat one who approved, and then decline the request. They could also appoint the curator who confirms their return. Each of those is in the minutes.

A weighing that comes out low is deducted at once, as a loss. It's refused while the specimen has a waiting return, or if it's short by more than remains. **One that comes out high is recorded, and adds nothing,** since material only comes back by a return that a curator confirms.

[NOTES.md](NOTES.md) has the rules in full.

## Starting it

    ADMIN_EMAIL=you@example.com ADMIN_PASSWORD='choose a password' stet run --watch

Open http://127.0.0.1:8081 and sign in with those, as the first collections manager. Give your name under your account, and invite the curators under People. `stet run` prints their invitations in place of mailing them. It needs Node 22.15 or later, and the tests need Chromium too.

    stet prove --thorough
    stet test --thorough --scripts
    stet accept    # after a change to the saved types

## What's proved
These hold for every change that the server can save, and they're also checked as each change is made.

- A request is only approved with the votes of more than half of the committee, or of all of it if less than half of the original would remain. An empty committee approves nothing.
- On each request, the committee includes anyone who has left and whose latest vote on it opposes or abstains, even if that was set aside. They count as withholding approval.
- Each approval is judged on what the ledger's last line left, and deducts exactly its amount, once. That includes requests that are finalized together.
- Each approval, excess, loss and confirmed return has one line in the ledger, which moves what the last one left by exactly its amount. Nothing else moves it, lines never change, and material never falls below zero.
- Once a ledger has a line, what remains only rises when a curator confirms a return that someone else entered. Its specimen's original amount is then fixed, and the specimen isn't deleted.
- A new approval awaits its cut, which a manager records once. One that differs has a reason, and either its excess is deducted or its shortfall is entered as a return.
- A return is entered by a manager, against a loss or a sample that's been cut. Only a curator rejects it, only a manager withdraws it, and its first answer is final.
- A return that takes a waiting request from unanimity to a majority, or makes it fit again, sets its votes aside. A curator's confirming changes no other request.
- Only a manager records a weighing, in their own name. A reading below what the specimen should weigh adds one line: a loss of exactly the difference, with the reading and the note. Any other reading adds no line.
- No weighing deducts anything while its specimen has a waiting return.
- A request is only declined if too little remains, or if so many oppose or abstain that the rest couldn't carry it.
- A decision lists exactly the committee that sat, those whose seats were kept, the manager who made it, its time, and its specimen's name and catalog number. One that declines or withdraws records the material that the ledger then had.
- Only someone on the committee votes, in their own name, on a request that's waiting. A vote doesn't count if it was cast before the request was edited, or before its specimen's name, catalog number or original amount was changed.
- A number that a specimen gives up after an approval or a loss is kept for good, and no other specimen is given it.
- Nobody is given a name that another account has.
- An account's new name, or a new catalog number, is only saved if it passes the check in share/spelling.stet. That the check refuses one with nothing visible, or with an invisible character that changes the direction of text, is only tested.
- Only a manager records a loss, or changes specimens, the committee or someone else's name. The same goes for requests, apart from a return's setting votes aside.
- Each vote, decision, cut, loss, weighing, return, answer to a return, change to the committee and change of name adds an entry to the minutes that says so, under the name of whoever did it.
- A vote's entry has its choice and its reason. A weighing's has its reading, what it should have weighed and its note. The entry for a cut, a loss or a return has its amount and its reason. Those for an approval, a loss, a weighing and a return give the specimen's name and the catalog number that it has then. Other figures in the minutes, including an approval's, are only tested.
- A decided request, its votes and the minutes never change. People's names can, and the screens show the present ones.
- Someone is only put on the committee if their account is a curator's and isn't disabled, and only taken off if that's no longer so.

These are proved of single functions.

- The judging of a request passes exactly those that have the votes and the material, and says exactly when one is blocked, has too little left or has no curators. The number of votes that it says are needed is the fewest that pass.
- With the same votes, less material never makes a request easier to pass. If a request is split in two, both parts only pass if the whole would.
- The judging is given the right figures: the material in the ledger, the size of the committee with its kept seats, and how many of those approve and withhold. How many of those abstain is only tested.
- Taking off a curator who opposed or abstained never gives that request the votes.
- A vote is saved with the choice and the reason that were sent, on the wording that the curator saw, and changes no other vote.
- A finalizing that succeeds approves every request that it names, and changes no other. That it takes them in the manager's order is only tested.
- A waiting request that has the votes and the material isn't refused when a finalizing reaches it.
- Confirming a return makes no request pass that didn't before. The proof assumes that the saved votes obey the rules above.
- A cut, a loss and a return are saved with the amount and the reason that were sent. A loss is refused just when it's more than remains.
- A weighing is refused in just three cases: what the specimen should weigh isn't the figure that the manager saw, the reading is low while a return waits, or it's short by more than remains.
- A weighing is saved with the reading and the note that were sent, and never adds material. Right after a low one, the specimen should weigh exactly the reading, so the same reading again deducts nothing more.
- The preview of finalizing together judges each request on what the last left.

### Where the proofs stop
- They take Stet's store and accounts on trust. They cover this build's changes, and not rows that an earlier one saved.
- **A weighing can deduct a sample twice, if it has come off and its cut isn't recorded yet.** A sample that awaits its cut counts as being on the balance, and the form only warns of that. So record the cut before weighing.
- **Two names or catalog numbers that look the same can count as different,** as with look-alike letters of another alphabet. One that was saved with a character that changes its direction is compared as it's spelled, and not as it's drawn. Which spellings count as the same is only tested.
- **A specimen's or a researcher's name isn't checked for characters that change the direction of text,** since only a manager types those.
- **That the committee is exactly the active curators is checked on every change, and only partly proved.** It's proved that when a manager invites someone, withdraws that, sets a role, or disables or enables an account, that person's seat is then made to match. The compiler refuses any other code that sets a role, or disables, enables or removes an account, apart from adding the first manager, which is only tested. It also refuses Stet's calls for setting another person's password or address. The prover can't show that Stet's library changes only the account that it's asked to.
- **They're about accounts and records, and not the people and specimens that those stand for.** A manager chooses who has a curator's account, and could record one specimen twice under unrelated numbers.
- **That nothing gets back more than it took is checked on every call that enters a return.** It's proved that none is saved if the total of that line's returns would then be more than it took. That the total counts just the confirmed and the waiting ones is only tested.
- That a specimen isn't given the catalog number that another has now is checked on every change, and not proved.
- **What a specimen should weigh is worked out by one function, which the screen, the weighing and its rule all use.** That it adds up the right samples and returns is only tested.
- The proofs mostly say what can't be saved. That a valid change is saved, with no crash on the way, is only tested.
- No proof covers the screens. That they show the right figures, and send the server just what a person saw and typed, is only tested.

## What's only tested
src/meetings.tests draws meetings of 450 steps, with votes, edits, corrections, renumberings, changes to the committee, decisions, cuts, losses, weighings and returns, some by people who may not make them. It compares what the server accepts and sends with a plain model, in src/model.tests. That covers the waiting requests and their roll calls after each step, the ledgers, what each specimen should weigh and its last weighing, and the decisions and the spreadsheet after a restart. It also checks that no new entry in the minutes names a specimen without its number.

Other tests draw changes to accounts, and check that the minutes say just who became or stopped being a manager. They also draw votes, and compare the row of marks with the roll call. Drawn registers check which specimen "Enter a request" picks, and that it counts those it leaves out.

These are tested on chosen cases:
- Finalizing through a lost reply or a crash, and people who act at the same moment.
- That visitors see nothing, and that only managers see email addresses or change accounts. Everyone who signs in reads all of the app's own tables, so none is a private one.
- That the question which a manager agrees to says what their finalizing, loss, weighing or excess then does, and that a curator is told whose votes a return sets aside.
- That leaving the site at a question raises no alarm, and that leaving after agreeing, with no answer, does.
- That a store from before cuts were recorded opens, and its approvals count as cut exactly. test/old_stores has one, another from before weighings, and a third with names and numbers that would now be refused.
- Invitations, the minutes' other entries, the emails, and all that the screens show.

## Reading it
Start with the rule, in share/voting.stet. src/records.stet and src/state.stet have the data, and src/rules.stet and src/*_rules.stet have what every change must obey. The other files in src/ export what the screens in site/src/ call.

The page uses Stet's look, data table, sortable list, combobox, dialogs, menus, toasts, avatars, relative times and icons. It leaves out tabs, since a curator should see the material and the reasons together, and tooltips, since each figure is written beside its drawing. With five screens in the menu, it has no need of shortcuts. The gauge and the marks for votes are its own, as there's no part for charts.

## Putting it online
Stet's pages are experimental, and `stet doc KNOWN.pages` lists their known bugs.

For a hosting service, run `stet release --verify --target x86_64-linux-gnu` and then `stet deploy docker`, which adds a Dockerfile and out/backup. Ship everything in out/, and give it these settings. `stet doc DEPLOY BACKUPS` has the rest.
- HOST=0.0.0.0 serves other machines, and PORT is 8080 by default. HOSTS lists the names that people call it by, separated by commas, such as notes.example.com or a router's nas.lan or nas.fritz.box. The server refuses any other, apart from an address or a local name such as localhost.
- STET_BEHIND_PROXY=https says that a proxy in front of it handles TLS. With no proxy, as on a local network, set it to `none`. Passwords and cookies then travel unencrypted.
- DATA is the folder that it saves in, which has to be on a disk that lasts. After the first start, set DATA_THERE=1, so that it won't start empty if that disk is missing. Back it up with `out/backup --from FOLDER --to NEW_FOLDER`, and never with cp.
- Take a backup before an upgrade. Going back to a build from before weighings were recorded needs it, since such a build refuses the new data.
- ADMIN_EMAIL and ADMIN_PASSWORD add the first collections manager. Use an address that's yours, since its mail can reset the password. If no manager can sign in, a new address adds another. Managers can demote or disable each other.
- SMTP is the mail relay's HOST:PORT, and SMTP_LOGIN is user:password@HOST if it needs a login. MAIL_FROM is the sender's address, and SITE_URL is where a mail's links lead. Without these the server starts, but nobody can be invited.
