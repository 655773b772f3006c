# Nothing Left in the Tunnel

Anything loose in a wind tunnel can wreck the fan. This web app keeps a count of every tool and screw that's carried inside, and a sign for the door that says whether the tunnel is clear.

Technicians record what they take in. Each piece is later counted out, or fixed to the model and confirmed by a second person. If one is lost, the crew search for it. When every item balances and no search is open, a test lead signs a clearance, and any later entry cancels it. So does a restart of the server, or an entry that it can't save. The app only knows what people record, and isn't wired to the fan.

## A first clearance
You need Stet, and Node 22.15 or later. Start the server from this folder. It saves its data in data/.

    ADMIN_EMAIL=admin@example.com ADMIN_PASSWORD=a-long-password stet run

1. Open http://127.0.0.1:8080, and sign in with that email address and password.
2. Press **People**, and then **Invite someone**. Enter `Ann` and `ann@example.com`, leave her role as Technician, and press **Invite**. Invite `Lena` at `lena@example.com` in the same way, as a Test lead.
3. With no mail relay set, each invitation is printed in the terminal. Open the link in Ann's, enter a password of eight or more characters, and press **Set password**. Press **Sign in with it**, and sign in as `ann@example.com`.
4. Under "What are you taking in?", enter `M4 screw`. Choose Part, enter `6` under "How many", and press **Carry in**. The screen says "Not clear", and "6 pieces are loose inside."
5. Press **Fix to model**, enter `4` and `Port flap`, and press **Record as fixed**. Then press **Carry out**, enter `2`, and press **Record as out**. The screen says "4 pieces are waiting to be confirmed.", and Ann can't confirm her own work.
6. Open the link in Lena's invitation, set her password, and sign in as `lena@example.com`. Press **Confirm**, and then **Yes, confirm**. The screen says "Not signed".
7. Press **Review and sign**, enter `Run 1`, and press **Sign the clearance**.
8. Open http://127.0.0.1:8080/door, which needs no account. It says "Clear".

Carry in anything else, and the door says "Not clear" again.

## Using it
| Screen | What it's for |
|-|-|
| Tunnel | It shows the verdict, the open searches, what's loose and who brought it, and the fixings to confirm. |
| Model | It shows what's fixed and where. Parts come off here, or leave with the model. |
| Searches | It lists every search, newest first, with its history. |
| Sheet | It has each item's numbers, and the lead's form to sign. |
| Clearances | It keeps each one as it was signed, and how it ended, ready to print. |
| Log | It lists every entry, and can be searched. Each item has a history of its own too. |

Each account has one role. Technicians and test leads are "the crew".

| Role | What they may do |
|-|-|
| Visitor | With no account, they see whether the tunnel is clear, who signed, and how many pieces and searches remain. |
| Observer | They also read the items, the searches, the log and past clearances. |
| Technician | They also make entries: counting, fixing, confirming, searching, correcting a name and withdrawing a clearance. |
| Test lead | They also sign a clearance, close a search, and record that the model has left. |
| Admin | They read what an observer does, see email addresses, invite people, give roles and disable accounts, even each other's. They make no entries, so one who works in the tunnel needs a second account. |

Nobody gets an account without an invitation, which needs a name that nobody else has.

**If something is lost,** press **Missing** beside its item, or **Open a search** for something like a rattle. The search closes when its last piece is found, or when two people have checked each of the four areas and a lead gives a reason. What's still missing then counts as out, marked "not found". If it turns up later, record that on the item's own screen.

**If a name is wrong,** press **Correct the name** on the item's own screen. That's an entry like any other, so it cancels a clearance. Earlier entries, certificates and closed searches keep the name of their time.

**If a colleague changes what you're counting,** your next press is stopped once, so that you can look again. NOTES.md says what stops each job, and has the app's other rules.

## Known limits
- A certificate can lack its line about pieces that turned up, if it also has a piece that an earlier run didn't find. Its numbers are still right.
- A name of just U+2800, the blank Braille pattern, is accepted, though it looks blank.
- The log's search doesn't find the mark "Not found". Filter by "Closed a search" instead.
- One account on two screens can count the same pieces twice, since a person's own entry doesn't stop them once their screen shows it.
- The app knows accounts, and not people. Someone with two crew accounts could confirm their own work, or make both checks of an area. Nor does it catch look-alike letters in a name, such as a Cyrillic А in "Аnn". Preventing both is up to the admin.
- A model with more than about 5,000 fixings can't be taken out in one step, since the request is over 2 MB.

## What's proved
The proofs trust Stet's store, and its word for who is calling. They assume that there's room to save, and say nothing of a call that panics, which saves nothing, or of the entries that a restore loses.

**A clear tunnel has nothing unaccounted for.** While a clearance stands, no search is open, and every item's number in equals its number out plus its number confirmed as fixed. A piece counts as fixed only once a second account has confirmed it. It counts as not found, and so as out, only when a lead closes its search after two accounts have checked each area. Only a lead signs, or records that the model has left. Any change to a count or a search cancels the clearance, and one that has ended never stands again.

**The record is never rewritten.** The log only grows, and each item's numbers are what its entries add up to. Every entry names the crew member who made it, but for the server's own, which no signed-in caller can make. Nothing changes a clearance, a closed search, a check, what was carried in and by whom, or the name of someone who has made an entry. A clearance keeps the counts as they were signed, for every item that had a piece inside or had moved since the signing before, and the searches closed since then. Correcting an item's name changes no count, and no name that it had earlier. No invitation gives anyone a name that someone else has, though whoever is invited again may keep their own.

**A restart ends the clearance.** The server answers nobody until it has found no clearance standing, or has recorded that ending. The ending for an unsaved entry ends only the clearance that it names. Neither changes anything but the log.

**Valid work is accepted.** The count lets pieces move just when the person has the role, the pieces are there, and any second person or checks that the step needs are there too. It then moves those pieces and no others. A lead can sign just when everything balances and no search is open. Some of this rests on each count agreeing with its fixings and searches, which is proved for a server that began empty. From an up-to-date screen, a valid request to carry in, carry out, correct, fix, open a search, record a turning up, withdraw or sign is accepted.

**An out-of-date request is refused.** A signature is refused after any entry since its sheet was shown, and a count or a correction after any entry for its item. A restart refuses those too, and a sending back or a check. A confirmation is refused unless the fixing is as it was shown, and taking the model out unless every fixing was shown with its quantity.

**The server reports the truth.** The status names a clearance just when one stands, with its signer and time, and gives the true numbers of pieces that are loose, waiting and missing. It can't give away what an item is, or what anyone wrote. The verdict is "Clear" just when a clearance stands, the screen has asked and been told of that same clearance, and it hasn't been told of an unsaved entry. The lists of loose items, fixings and open searches leave none out. A certificate is sent with its signer and time, and with each item's name and its numbers carried out and not found, as they were signed.

The rules about changes are also checked at each save. A release that finds another's data checks the totals, the log's numbering, the tie between signings and clearances, and a clear tunnel's balance and searches, and won't start if one is wrong. It doesn't check old sheets, checks, corrections or names.

## What's only tested
**Everything that the page does is only tested.** That covers all that it draws, that a form sends what was typed and what was shown, and that a person is stopped just once. It also covers when a screen counts as in touch, and so that none says "Clear" ten seconds after a clearance has ended, or before its script has run. The tests stand in for a tablet's sleep by moving the date.

**So is what happens when things fail.** The tests fill, break and hang the disk, and expect no screen to say "Clear" ten seconds after an entry from the crew has met that. They also try people acting at once, lost replies, crashes and restored backups, and older releases' data. That a restart's ending reaches the disk, and that each start can be told from the others, are only tested too.

**So is the rest of what the server sends and accepts.** That includes the sheet that a lead reads before signing, a certificate's other columns and how it ended, the log's entries and its search, and the names beside items and checks. It includes which names count as blank or as the same, that the lists of fixings and open searches always load, and that the requests not listed above are accepted when they're valid. It also includes that each role is refused the routes that aren't theirs, that no other route tells a visitor what the items are, and that only an admin can learn an email address.

To check it all, run `stet prove --thorough` and then `stet test --thorough --scripts`. Some of the tests need Chromium and curl.

## Reading the code
Start at share/count.stet, the arithmetic of one item. Then read src/state.stet and its seven parts, which own the tunnel's tables: rules, validity, ledger, naming, searching, signing and access. Most other files in src/ export what the screens in site/src/ call. Three jobs span several files:

- **The verdict.** share/verdicts.stet turns a status into a verdict, and site/src/verdict.stet decides whether the screen is in touch.
- **Stopping a person once.** src/versions.stet refuses an out-of-date request. src/news.stet tells the page whose change it was, and site/src/decisions.stet holds on to what the person had seen.
- **The server's own endings.** src/entry_watch.stet notices an entry that fails or hangs, src/doubts.stet remembers it, and src/endings.stet saves the ending, as it does after a start.

The tests are beside the code, and share the helpers in src/helpers/. While you work, `stet run --watch` serves the app at http://127.0.0.1:8081. After changing a saved type, run `stet accept`.

The page uses Stet's look, data table, pagination, combobox, dialogs, menus, toasts and icons. It leaves out tabs, since each screen has its own address. The loose items are a list and not a grouped data table, since each row is a job with its own buttons, and has no columns to compare. Searches are cards for the same reason, and since each has a history under it. It leaves out `calls.deciding_on`, which can take a colleague's change for the person's own.

## Putting it online
Stet's pages are experimental.

For a hosting service, run `stet release --verify --target x86_64-linux-gnu` and then `stet deploy docker`, which adds a Dockerfile and out/backup. Ship everything in out/, and give it these settings. `stet doc DEPLOY BACKUPS` has the rest.
- HOST=0.0.0.0 serves other machines, and PORT is 8080 by default. HOSTS lists the names that people call it by, separated by commas, such as notes.example.com or a router's nas.lan or nas.fritz.box. The server refuses any other, apart from an address or a local name such as localhost.
- STET_BEHIND_PROXY=https says that a proxy in front of it handles TLS. With no proxy, as on a local network, set it to `none`. Passwords and cookies then travel unencrypted.
- DATA is the folder that it saves in, which has to be on a disk that lasts. After the first start, set DATA_THERE=1, so that it won't start empty if that disk is missing. Back it up with `out/backup --from FOLDER --to NEW_FOLDER`, and never with cp.
- **Every start ends a clearance that stands,** so don't deploy or restart just before a run. If the disk can't take that entry, the server doesn't start. A network outage alone ends nothing.
- **Keep room on the disk.** An entry that can't be saved ends a clearance too, and nobody can record or sign until there's room.
- **Another program that reads the status has to ask `status.doubted` too.** Until there's room to save the ending, `status.current` still names that clearance.
- **A restore loses the entries that were made after the backup, and may reuse clearance numbers,** so a printed certificate may share its number with a later one. Entry, item and search numbers are reused too. A screen that was left open is stopped once. After any restore, search the tunnel and record what's inside. The screens only warn of this if a clearance stood in the backup.
- Once the log has a restart, a search, a corrected name or an ending for an unsaved entry in it, a release from before such entries won't open the data.
- ADMIN_EMAIL and ADMIN_PASSWORD add an admin. Use an address that's yours, since its mail can reset the password. If no admin can sign in, a new address adds another.
- SMTP is the mail relay's HOST:PORT, and SMTP_LOGIN is user:password@HOST if it needs a login. MAIL_FROM is the sender's address, and SITE_URL is where a mail's links lead.
