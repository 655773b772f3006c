# Nothing Left in the Tunnel

A wind tunnel's count of every tool and screw that's carried inside. Technicians record what they take in, and later count it out or fix it to the model, where a second person confirms it. If something is lost, they search the tunnel. When every item balances and no search is open, a test lead signs a clearance, and the next entry cancels it. So does every start of the server, and so does an entry that the server can't save. The app only knows what people record, and isn't wired to the fan.

| Screen | What it's for |
|-|-|
| Tunnel | The verdict, the open searches, what's loose and who brought it, and the fixings to confirm |
| Model | What's fixed and where. Parts come off here, or leave with the model |
| Searches | Every search, newest first, with its history |
| Sheet | In, out, fixed, loose, waiting and missing for each item, with the lead's form to sign |
| Clearances | Each one as it was signed, and how it ended, ready to print |
| Log | Every entry, with a search. Each item has a history of its own too |
| /door | A full-screen sign for the tunnel's door, which needs no account |

To open a search, press **Missing** beside a loose item, or **Open a search** for something like a rattle. It closes when its last piece is found, or when two people have checked each of the four areas and a lead gives a reason. What's still missing then counts as out, marked "not found". If it turns up later, record that on the item's own screen.

To mend a wrong name, press **Correct the name** on the item's own screen. That's an entry like any other, so it cancels a clearance. Earlier entries, certificates and closed searches keep the name of their time, and link to the item.

NOTES.md says who may do what, and lists the rules and the open questions.

## Starting it
It's written in Stet. The tests and `stet run --watch` need Node 22.15 or later.

    ADMIN_EMAIL=you@example.com ADMIN_PASSWORD=a-long-password stet run --watch

Open http://127.0.0.1:8081, sign in as the admin, and invite a test lead and a technician under People. With no mail relay set, their links are printed in the terminal. Admins make no entries themselves, and can demote or disable each other.

An invitation needs a name that nobody else has, ignoring case, invisible characters and extra spaces. Look-alike letters aren't caught, such as a Cyrillic А in "Аnn".

To check it, run `stet prove --thorough` and `stet test --thorough --scripts`. After changing a saved type, run `stet accept`.

## What's proved
The proofs have these limits:
- They take Stet's store on trust, and its word for who is calling. They say nothing of a call that panics, which saves nothing, or of the entries that are lost when a backup is restored.
- They assume that there's room to save. That a clearance ends when there isn't is only tested.
- They know accounts, and not people. Someone with two crew accounts could confirm their own work, or make both checks of an area. Preventing that is up to the admin.
- What a person "was shown" is whatever their page reports, and that's only tested. So is that each start of the server has an id of its own, which is how a restore is noticed.

**Every change that the server can save** keeps these (src/rules.stet):
- While a clearance stands, every item's number in equals its number out plus its number confirmed as fixed, and no search is open. The number out includes the pieces that weren't found.
- A piece counts as fixed only once a second account has confirmed it.
- A piece only comes to count as not found when a lead closes its search, after two different accounts have checked each area for that search. All that the search hadn't found is then marked so, and stays so until an entry says that it turned up.
- A search starts with no checks. Each check is in the name of whoever made it, and is never changed or removed. What a search is for never changes, and nor does anything about a closed one.
- Any change to a count or a search cancels the clearance, and adds an entry to the log. Each of an item's numbers is what its entries add up to, and its number missing is also what its open searches add up to.
- Only a test lead can sign, record that the model has left, or close a search that hasn't found all of its pieces.
- Each signing in the log has a clearance of its own, with the same signer, time and purpose. So no later entry can bring an old one back. A withdrawal, a restart or an ending for an unsaved entry names the one that stood.
- A clearance is never changed. Its sheet has the counts as they were at its signing, lists no item twice, and leaves out none that had a piece inside. Its other items are just those that have moved, or had their name corrected, since the signing before it. It lists just the searches that were closed since then.
- The name that an item was carried in under, its kind, how many came in and who brought them are never changed or removed.
- A name is only corrected with a new entry that says so, in a change that touches no count and no other item. The name that an item had at any earlier entry stays what it was.
- The log only grows, and each entry names the technician or lead who made it. The exceptions are a restart and an ending for an unsaved entry, which are in nobody's name and have the time at which they were saved.
- Once someone has made an entry, their name is never changed or removed. Until then, only they or an admin can set it.
- No invitation gives anyone a name that someone else has, though whoever is invited again may keep their own. Which spellings count as the same name is only tested.

**Every start** (src/main.stet and src/signing.stet):
- The server serves nothing until it has found no clearance standing, or has recorded the restart in a change that didn't fail. That this reaches the disk is only tested.
- Recording it leaves no clearance standing, and changes nothing but the log. It adds one entry if a clearance stood, and otherwise none.
- No signed-in caller can make that entry. A limit in package.stet keeps every other module, and so every visitor's route, from calling the function that does.

**The ending for an unsaved entry** (src/signing.stet) ends the clearance that it names, if that stands, and no other. It changes nothing but the log. No signed-in caller can make it, and a limit keeps it to src/unsaved.stet. When it's made is only tested.

**Valid work is accepted** (src/ledger.stet, src/naming.stet, src/searching.stet and src/signing.stet):
- Whatever the count is, the crew can carry something in, open a search for no item, and withdraw a clearance that stands. A lead can sign just when everything balances and no search is open.
- The crew can carry out, correct a carry-out, fix, confirm, send back, take off, report missing, find and record a turning up just when the pieces are there to move. To confirm them, someone else must also have fixed them. Each step moves just those pieces, and makes or loses none.
- The crew can correct any item's name just when the new one isn't exactly its present one. That adds one entry, and gives the item that name. That a blank or overlong name is refused is only tested.
- The crew can check an area just when an open search that they were shown lacks their check of it. It counts for each of those, and for no other.
- A lead can close an open search just when two accounts have checked each area. A find closes it just when that was its last piece.
- A lead can take the model out just when it has fixings and all are confirmed. Whatever is loose stays so. The proof leaves out the limit on a request's size, which refuses a model with more than about 5,000 fixings.
- An invitation's name is refused just when another account has it, and it isn't already the invitee's own (src/state.stet). That a refusal mails nothing is only tested.

Some of these rely on each item's count agreeing with its fixings and its searches. That's proved for a server that began empty. Data from another release is checked for it when the server starts.

**Requests from the page** (src/items.stet, src/fixings.stet, src/searches.stet and src/clearances.stet):
- A signature is refused if there's been any entry, or a start of the server, since the sheet was shown.
- A carry-out, a correction of a carry-out or a name, a fixing, a taking off, a report of missing pieces, a find, a closing or a turning up is refused if there's been an entry for its item, or a start, since that was shown. A sending back or a check is refused if there's been a start.
- A confirmation is refused unless the fixing has the item, name, quantity, location, fixer and time that were shown. Taking the model out is refused unless every fixing on it was shown, with its quantity.
- From a screen that's up to date, a valid request to carry in, carry out, correct, fix, open a search, record a turning up, withdraw or sign is accepted. For the other requests, it's only tested that nothing but the rules above refuses them.
- The number that's saved is the one that was sent. If a request to confirm, send back, check, close, withdraw or sign succeeds, it has done that.

**What people are told** (src/status.stet, src/clearances.stet, src/items.stet, src/fixings.stet, src/searches.stet, src/history.stet and share/verdicts.stet):
- The list of what's loose has just the items with a loose piece, each with its present name, its count and the account that brought it. The name that's given for that person is only tested.
- The list of fixings leaves none out, and the list of open searches has just those. That these two lists always load is only tested.
- The status reports a clearance just when it was signed and there's been no entry since. It gives that clearance's signer and time, and the true numbers of pieces that are loose, waiting and missing. Its number of open searches is 0 just when none is open, and is otherwise only tested.
- The verdict on that status is "Clear" just when a clearance stands and the screen is in touch, with an answer to its own question that names the same clearance, and hasn't been told that it's in doubt. It's never "Clear" while an item is out of balance or a search is open. The same goes for saying that a particular clearance stands.
- A certificate is sent with its own signer's name and time of signing, however it ended. Each of its rows has the item's name, the number that was carried out and the number that wasn't found, as they were signed. It has the clearance's searches, each with its numbers found and not found, and the name that its item had at its closing. The rest of what's sent is only tested, including the numbers in and fixed, who brought each item, and how the clearance ended.
- Where an entry is sent with an item's name, that's the name it had then. For a correction, it's the names just before and just after. That it's sent with the right item, number of pieces, action and person is only tested.
- The status is never refused, and depends on nothing but what's listed here and the time. So it can't give away what an item is, or what anyone wrote.

These are true as of when the server answered. Drawing them is only tested, and so is deciding whether a screen is in touch. The sheet that's saved with a clearance is proved, but the one that a lead reads before signing is only tested.

## What's checked as it runs
- Every rule about changes is also checked at each save. The type of a count holds that no more is out, fixed or missing than came in.
- A release that finds rows which another has saved tests `State.invariants` on them, and won't start if one fails. Those cover the totals, the log's numbering, the tie between signings and clearances, and a clear tunnel's balance and searches. They don't cover old sheets, checks, corrections or names.

## What's only tested
- All that the screens draw, including each headline, lamp and color, the sheets, the signer and time on each certificate and in their list, and that a form sends what was typed.
- That the sheet, an item's screen and a certificate mark what wasn't found, and that the declaration admits it.
- The names shown for who checked and closed a search, its history, and the log's search and filter.
- That a corrected name reaches the live sheet, the fixings, the open searches and the suggestions, and that an item's screen says what it was carried in as.
- That a check is sent with just the searches that the screen showed.
- That data from the release before searches opens, with its certificate as it was (test/old_data.sh), and that data from the release before corrected names opens and takes one (test/old_name.sh).
- That no screen says "Clear" ten seconds after the clearance has ended, even if its news comes late or its clock is set back, nor a second after waking from a longer sleep. The tests stand in for sleep by moving the date while no timer runs.
- That Back doesn't revive an ended clearance, and that no screen says "Clear" before its script is running (test/first_draw.sh, which needs curl).
- That someone is stopped just once if a colleague changes what they're counting, confirming or signing for, and not by their own change. Each count, a signing and taking the model out are tried with news that comes at once, in a hidden tab, with a waiting save, with a sign-in or after the press. Every job is tried over a restore (src/decisions.tests). Limits in package.stet keep the page from getting round site/src/decisions.stet by `calls.Seen.of` or `calls.deciding_on`.
- That no screen says "Clear" ten seconds after an entry from the crew has met a full, failing or hanging disk, and that nobody else can end a clearance that way. Until its ending is saved, the status still names that clearance, and the query `status.doubted` is what takes it back.
- That no form fills in a number of pieces unless it can only be one.
- That big numbers fit a phone, and the log a tablet.
- That each role is refused the routes that aren't theirs, that no other route tells a visitor what the items are or what a search is for, and that only an admin can learn an email address.
- People acting at once, lost replies, crashes, and starts on a restored copy or a failing disk.

## Reading the code
Start at share/count.stet, the arithmetic of one item, and then src/state.stet and its seven parts: rules, validity, ledger, naming, searching, signing and access. The tunnel's tables are private to that module. The other files in src/ export what the screens in site/src/ call. share/verdicts.stet turns a status into a verdict, and site/src/verdict.stet decides whether the screen is in touch. src/news.stet and site/src/decisions.stet stop a person once for a colleague's change, and src/unsaved.stet ends a clearance when an entry can't be saved.

The page uses Stet's look, data table, pagination, combobox, dialogs, menus, toasts and icons. It leaves out tabs, since each screen has its own address. The loose items are a list and not a grouped data table, since each row is a job with its own buttons, and has no columns to compare. Searches are cards for the same reason, and since each has a history under it. It leaves out `calls.deciding_on`, which can take a colleague's change for the person's own.

## Putting it online
Stet's pages are experimental.

For a hosting service, run `stet release --verify --target x86_64-linux-gnu` and then `stet deploy docker`, which adds a Dockerfile and out/backup. Ship everything in out/, and give it these settings. `stet doc DEPLOY BACKUPS` has the rest.
- HOST=0.0.0.0 serves other machines, and PORT is 8080 by default. HOSTS lists the names that people call it by, separated by commas, such as notes.example.com or a router's nas.lan or nas.fritz.box. The server refuses any other, apart from an address or a local name such as localhost.
- STET_BEHIND_PROXY=https says that a proxy in front of it handles TLS. With no proxy, as on a local network, set it to `none`. Passwords and cookies then travel unencrypted.
- DATA is the folder that it saves in, which has to be on a disk that lasts. After the first start, set DATA_THERE=1, so that it won't start empty if that disk is missing. Back it up with `out/backup --from FOLDER --to NEW_FOLDER`, and never with cp.
- **Every start ends a clearance that stands,** so don't deploy or restart just before a run. If the disk can't take that entry, the server doesn't start. A network outage alone ends nothing.
- **Keep room on the disk.** An entry that can't be saved ends a clearance too, and nobody can record or sign until there's room.
- **A restore loses the entries that were made after the backup, and may reuse clearance numbers,** so a printed certificate may share its number with a later one. Entry, item and search numbers are reused too. A screen that was left open is stopped once. After any restore, search the tunnel and record what's inside. The screens only warn of this if a clearance stood in the backup.
- Once the log has a restart, a search, a corrected name or an ending for an unsaved entry in it, a release from before such entries won't open the data.
- ADMIN_EMAIL and ADMIN_PASSWORD add an admin. Use an address that's yours, since its mail can reset the password. If no admin can sign in, a new address adds another.
- SMTP is the mail relay's HOST:PORT, and SMTP_LOGIN is user:password@HOST if it needs a login. MAIL_FROM is the sender's address, and SITE_URL is where a mail's links lead.
