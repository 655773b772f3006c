# Nothing Left in the Tunnel

A wind tunnel's count of every tool and screw that's carried inside. Technicians record what they take in, and later count it out or fix it to the model, where a second person confirms it. When every item balances, a test lead signs a clearance, and the next entry cancels it. The app only knows what people record, and isn't wired to the fan.

| Screen | What it's for |
|-|-|
| Tunnel | The verdict, what's loose and who brought it, and the fixings to confirm |
| Model | What's fixed and where. Parts come off here, or leave with the model |
| Sheet | In, out and fixed for each item, with the lead's form to sign |
| Clearances | Each one as it was signed, and how it ended, ready to print |
| Log | Every entry, with a search. Each item has a history of its own too |
| /door | A full-screen sign for the tunnel's door, which needs no account |

NOTES.md says who may do what, and lists the rules and the open questions.

## Starting it
It's written in Stet. The tests and `stet run --watch` need Node 22.15 or later.

    ADMIN_EMAIL=you@example.com ADMIN_PASSWORD=a-long-password stet run --watch

Open http://127.0.0.1:8081, sign in as the admin, and invite a test lead and a technician under People. With no mail relay set, their links are printed in the terminal. Admins make no entries themselves, and can demote or disable each other.

To check it, run `stet prove --thorough` and `stet test --thorough --scripts`. After changing a saved type, run `stet accept`.

## What's proved
These hold for every change that the server can save (src/rules.stet). The proofs take Stet's store on trust.
- While a clearance stands, every item's number in equals its number out plus its number confirmed as fixed.
- A piece counts as fixed only once a second account has confirmed it. Nothing can tell if one person has two crew accounts, so that's up to the admin.
- Any change to a count cancels the clearance, and adds an entry to the log.
- Only a test lead can sign, and a signed clearance is never changed.
- What was carried in, how many and by whom is never changed or removed.
- The log only grows, and each entry names the technician or lead who made it.

These hold for the functions that do the work:
- A move neither makes nor loses a piece, and the count refuses it just when there are too few to move.
- The ledger never refuses a carry-in from the crew, or a lead's signature when everything balances.
- Writing any entry, such as a withdrawal, ends the clearance that stood.

## What's only tested
- All that the screens show, including the totals, which items are on a sheet, and that a screen which is cut off stops saying "Clear" within ten seconds.
- That a count or a signature from an out-of-date screen is refused.
- That the number saved is the one that was typed, and that only a lead takes the model out.
- That a visitor can't learn what the items are, and only an admin can learn an email address.
- People acting at once, lost replies, crashes and restarts.

That a sleeping tablet notices its stale screen within a second of waking is neither proved nor tested.

## Reading the code
Start at share/count.stet, the arithmetic of one item, and then src/state.stet and its four parts: rules, ledger, signing and access. The tunnel's tables are private to that module. The other files in src/ export what the screens in site/src/ call.

The page uses Stet's look, data table, combobox, dialogs, menus, toasts and icons. It leaves out tabs, since each screen has its own address. The loose items are a list and not a grouped data table, since each row is a job with two buttons, and has no columns to compare.

## Putting it online
Stet's pages are experimental.

For a hosting service, run `stet release --verify --target x86_64-linux-gnu` and then `stet deploy docker`, which adds a Dockerfile and out/backup. Ship everything in out/, and give it these settings. `stet doc DEPLOY BACKUPS` has the rest.
- HOST=0.0.0.0 serves other machines, and PORT is 8080 by default. HOSTS lists the names that people call it by, separated by commas, such as notes.example.com or a router's nas.lan or nas.fritz.box. The server refuses any other, apart from an address or a local name such as localhost.
- STET_BEHIND_PROXY=https says that a proxy in front of it handles TLS. With no proxy, as on a local network, set it to `none`. Passwords and cookies then travel unencrypted.
- DATA is the folder that it saves in, which has to be on a disk that lasts. After the first start, set DATA_THERE=1, so that it won't start empty if that disk is missing. Back it up with `out/backup --from FOLDER --to NEW_FOLDER`, and never with cp.
- ADMIN_EMAIL and ADMIN_PASSWORD add an admin. Use an address that's yours, since its mail can reset the password. If no admin can sign in, a new address adds another.
- SMTP is the mail relay's HOST:PORT, and SMTP_LOGIN is user:password@HOST if it needs a login. MAIL_FROM is the sender's address, and SITE_URL is where a mail's links lead.
