# The Last of the Specimen

Researchers sometimes need to destroy a small piece of a museum specimen to study it. This web app is where a museum's committee votes on those requests, and where it keeps account of what's left.

Approval takes a majority of all the curators if at least half of the original material would remain, and every curator otherwise. So approving one request can raise the bar on another that's still waiting.

## Who does what
- **A collections manager** invites people, records specimens and enters requests. They have no vote, but they finalize a request once it has the votes, which deducts its sample. They can finalize several together, in an order that they try out first. Later they record what really came off, and any losses and weighings. If material comes back, they enter a return.
- **Curators** approve, oppose or abstain, and give their reasons. One of them confirms or rejects each return. They're emailed when a request or a return needs them, when a cut goes beyond its approval, and when they're taken off the committee.
- **Observers** only read. Like everyone who signs in, they see the requests and their votes, the past decisions, each specimen's ledger of its material, and the minutes of who did what.

[NOTES.md](NOTES.md) has the rules in full.

## Trying it
You need Stet, and Node 22.15 or later. Start the app from this folder:

    ADMIN_EMAIL=you@example.com ADMIN_PASSWORD='choose a password' stet run

It saves in data/, and prints each mail in the terminal in place of sending it. On a first run, these steps take two requests as far as a decision.

1. Open http://127.0.0.1:8080, and sign in as `you@example.com` with `choose a password`. You're the first collections manager.
2. Under **People**, press **Invite someone**, and invite Ann as a curator, at `ann@example.com`. Do the same for Bo and Cy. All three count from now on, even before they accept.
3. Under **Specimens**, press **Record a specimen**. Call it `Dodo`, give it the catalog number `AV 1`, the collection `Birds` and `1000` mg, and press **Record**.
4. Press **Enter a request**. Ask for `300` mg, fill in the other fields as you like, and press **Put it to the curators**. Follow the link **AV 1** back to the specimen, and enter another for `250` mg. Each says "Majority: needs 2 of 3, has 0".
5. In the terminal, find the link below `to "ann@example.com": "You're invited"`. Open it in a private window, choose a password, and sign in as Ann. Open **300 mg of Dodo**, choose **Approve**, give a reason, and press **Cast my vote**. Then do the same as Bo, with his link.
6. Back in the manager's window, open **300 mg of Dodo** under **Requests**, and press **Finalize**. You're told "This leaves 700 mg, 70% of the original. Request 2 will then need every curator." Press **Approve and deduct**.
7. Under **Requests**, the one for 250 mg is now marked "Bar raised". It would leave only 450 mg, so it says "Unanimity: needs 3 of 3, has 0".

## Limits that a museum should know
- **A manager appoints curators alone.** A curator who opposes or abstains keeps their seat on that request even if they're taken off. But a manager can add curators, remove one who hasn't objected, or withdraw a request and enter it again. They can unseat one who approved and then decline the request, or appoint the curator who confirms their return. Each of those is in the minutes.
- **Record a cut before you weigh its specimen.** Until then the sample counts as being on the balance, so a weighing would deduct it a second time. The form only warns of that.
- **A high reading adds nothing,** since material only comes back by a return that a curator confirms. A return that's still waiting doesn't stop a request from being declined for lack of material.
- **The app knows accounts and records, and not the people and things behind them.** A manager could record one specimen twice under unrelated numbers. Two names or numbers that look the same can count as different, as with look-alike letters of another alphabet, or one that was saved long ago with a character that changes its direction.
- **A specimen's or a researcher's name isn't checked for characters that change the direction of text,** since only a manager types those. Such a name can turn the rest of its entry in the minutes backward.
- A new curator isn't emailed about requests that were already waiting.
- The spreadsheet of decisions puts an apostrophe before most catalog numbers, so that they aren't read as dates.
- Nothing limits how much one person writes in a day.

## What's proved, and what's only tested
A proof covers every change that this build's server can save. It takes Stet's store and accounts on trust, and says nothing of rows that an earlier build saved. The proofs mostly say what can't be saved, so it's only tested that a valid change goes through without a crash.

**Decisions.** It's proved that a request is only approved with the votes that the rule calls for, and only declined if it can't pass. Each is judged on what remains at its turn, even when several are finalized together. A decision records who sat, who made it and when, and never changes. That requests are finalized in the manager's order is only tested.

**Votes.** It's proved that only someone on the committee votes, in their own name, on a waiting request, and that their vote is saved as they sent it. Editing a request, or its specimen's name, number or original amount, sets its votes aside, and so does a return that lowers its bar. Taking off a curator who opposed or abstained never helps that request pass.

**Material.** It's proved that each approval, excess, loss and confirmed return moves what remains by exactly its amount, once, and never below zero. After the first deduction, the original amount is fixed, and material only rises when a curator confirms a return that someone else entered. That nothing gets back more than it took is checked on every call. Adding up the earlier returns for that check is only tested.

**Weighings.** It's proved that a low reading deducts exactly what's missing, that no weighing deducts while a return waits, and that none adds material. Working out what a specimen should weigh is only tested.

**People, names and numbers.** It's proved that only a manager changes specimens or the committee, decides requests, or records cuts, losses and weighings. Nobody is given another account's name, and no specimen is given a number that another gave up after a deduction. Which spellings count as the same, and which characters are refused, is only tested. That the committee is exactly the active curators, and that a specimen isn't given another's present number, is checked on every change and not proved.

**The minutes.** It's proved that each vote, decision, cut, loss, weighing, return, answer to a return, change to the committee and change of name gets an entry under the name of whoever made it, and that no entry ever changes. The other entries, and some of the figures, such as an approval's, are only tested.

**Everything else is only tested.** That includes the screens and their questions, the mail, the spreadsheet, what visitors and each role can see, lost replies and crashes, people who act at the same moment, and opening an earlier build's data. The largest test draws meetings of 450 steps, and compares the server with a plain model after each.

## Working on it
Start with the rule, in share/voting.stet. The data is in src/records.stet and src/state.stet, and what every change must obey is in src/rules.stet and src/*_rules.stet. The other files in src/ export what the screens in site/src/ call. [AGENTS.md](AGENTS.md) has the project's habits.

These commands check the proofs and run the tests, which need Chromium:

    stet prove --thorough
    stet test --thorough --scripts

After a change to the saved types, run `stet accept`. To see edits as you make them, start it with `stet run --watch`, and open http://127.0.0.1:8081.

The page uses Stet's look, data table, sortable list, combobox, dialogs, menus, toasts, avatars, relative times and icons. It leaves out tabs, since a curator should see the material and the reasons together, and tooltips, since each figure is written beside its drawing. With five screens in the menu, it has no need of shortcuts. The gauge and the marks for votes are its own, as there's no part for charts.

## Putting it online
Stet's pages are experimental, and `stet doc KNOWN.pages` lists their known bugs.

For a hosting service, run `stet release --verify --target x86_64-linux-gnu` and then `stet deploy docker`, which adds a Dockerfile and out/backup. Ship everything in out/, and give it these settings. `stet doc DEPLOY BACKUPS` has the rest.
- HOST=0.0.0.0 serves other machines, and PORT is 8080 by default. HOSTS lists the names that people call it by, separated by commas, such as notes.example.com or a router's nas.lan or nas.fritz.box. The server refuses any other, apart from an address or a local name such as localhost.
- STET_BEHIND_PROXY=https says that a proxy in front of it handles TLS. With no proxy, as on a local network, set it to `none`. Passwords and cookies then travel unencrypted.
- DATA is the folder that it saves in, which has to be on a disk that lasts. After the first start, set DATA_THERE=1, so that it won't start empty if that disk is missing. Back it up with `out/backup --from FOLDER --to NEW_FOLDER`, and never with cp.
- Take a backup before an upgrade. Going back to a build from before weighings were recorded needs it, since such a build refuses the new data.
- ADMIN_EMAIL and ADMIN_PASSWORD add the first collections manager. Use an address that's yours, since its mail can reset the password. If no manager can sign in, a new address adds another. Managers can demote or disable each other.
- SMTP is the mail relay's HOST:PORT, and SMTP_LOGIN is user:password@HOST if it needs a login. MAIL_FROM is the sender's address, and SITE_URL is where a mail's links lead. Without these the server starts, but nobody can be invited.
