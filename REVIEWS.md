# Reviews
Bugs 1, 2, 3, 6 and 7 below have since been fixed, and so have the wrong confirmation after a restore
or a correction, and the totals on a phone. Bugs 4 and 5 are open.

## 2027-01-08, of dabea78
**Tried,** on the built server, in Chromium and by its routes: each role and a stranger, double
presses, racing callers, a kill, a restore, a dropped or slow network, a session that ends, odd
names, bad numbers and page numbers, phone, tablet and print layouts, and 10,000 items. Tried in
scenes: a full disk, a lost reply and an expired invitation. The server's counts always added up,
and nobody saw or changed what wasn't theirs.

### Bugs, worst first
**1. The same screws are counted twice if an earlier save was waiting for the network.**
- *Input.* 4 of "M4 screw" are loose, and Ann has the first screen open. Her network drops. She types
  "Torch" and presses Carry in, which waits. She presses Carry out on the screws, and types 2. Bo
  records those same 2 as out. Her network comes back, and 8 seconds later she presses Record as out.
- *Right answer.* She's stopped once, and 2 are out. NOTES.md says that a count is refused if someone
  else has made an entry for that item since it was shown. Without the waiting Torch, she is stopped.
- *What it did.* The dialog's gray line changed to "2 out · 2 loose", and her 2 was saved with no
  warning. So 4 were out, with 2 still inside. Once the Torch was out, Lena signed, and the door said
  "Clear".
- *Also seen* for Fix to model, for Record a find (which closed a search with a piece still lost),
  and when the waiting save was a Confirm. In a scene, `set_network(:lost_reply(1))` before Carry in
  is enough.

**2. After signing in again, nobody is stopped for what changed meanwhile, even a lead who signs.**
- *Input.* Lena has the Sheet open, and has typed the run. Her session ends (I changed her password
  from another client), and the sign-in form hides the screen. Bo carries in 2 clamps and fixes them,
  and Ann confirms. Lena signs in on that form, and presses Sign the clearance.
- *Right answer.* She's stopped once. NOTES.md says so for a count that changes after she's been
  offered the button, and rule 4 says that she signs only for the count that she was shown.
- *What it did.* Her first press signed a clearance with the clamps on it, and the door said "Clear".
- *Also seen* with Ann's Carry out dialog open across a sign-in: Bo's 2 and her same 2 made 4 out of
  4. With Correct the name open, her "Spanner" replaced Bo's "Spanner 10 mm" at the first press.

**3. With the disk full, the door says "Clear" and nobody can take that back.** Seen only in a scene.
- *Input.* Lena signs, and then `set_disk_fault(:full)`. Ann carries in a Torch, and then presses
  Withdraw clearance, with the reason "Torch inside".
- *Right answer.* The door stops saying "Clear". NOTES.md lets anyone in the crew withdraw, and
  README.md said that they always can. When the server is down, the door does stop saying it.
- *What it did.* Both were refused with "This site has no room to save that. Please try again later."
  The door still said "Clear" ten minutes later, with a fresh "Last checked", and after the disk had
  room again.

**4. A certificate can disagree with itself about what wasn't found.** Its numbers are right.
- *Input.* Of 2 nuts, 1 is confirmed as fixed, and 1 isn't found by search 1. Lena signs. Then 1 shim
  isn't found by search 2, turns up, and is carried out. She signs again.
- *Right answer.* The certificate has its line "The sheet doesn't mark the pieces that turned up after
  their search was closed", since nothing else on it says that the shim turned up.
- *What it did.* The line is left out. The sheet marks a nut as not found, the only search listed
  says that a shim wasn't found, and the declaration admits 1 piece.

**5. A name can be invisible, if it's U+2800 (the blank Braille pattern).** Few would type that.
- *Input.* Carry in an item with just that as its name. Invite "Ann" followed by it, beside Ann.
- *Right answer.* Both are refused. NOTES.md says that a name needs a character that can be seen, and
  that people's names are compared ignoring invisible characters.
- *What it did.* Both were accepted, and the certificate had a row with no name.

### For the owner to decide
README.md or NOTES.md names each of these gaps. I tried each, and it could hurt someone.
- **A restore gives no warning unless a clearance stood in the backup.** I backed up, carried in a
  torque driver, and restored. Lena was told "The count balances", and offered the form to sign.
- **A correction changes what someone has confirmed.** Bo's dialog asked him to confirm "M4 screw".
  Ann renamed it "Torque wrench", the dialog kept the old name, and Bo said yes. The Model then had a
  torque wrench, confirmed by Bo.
- **A second crew account confirms one's own work,** and may have a look-alike name. A fixing by
  "Ann" was confirmed by "Аnn", with a Cyrillic А.
- **A stray space is a correction.** "Bolt" to "Bolt " is saved, and like any entry would cancel a
  clearance. A doubled space is logged as “M5 screw” to “M5 screw”.
- **A model with 7,000 fixings can't be taken out.** The lead is told only "the request is too
  large". With 3,000 it worked.

## 2027-01-08, of e77ea98
The code is the same as in the review above, so its bugs are still open, and I didn't try them again.

**Tried,** on the built server, in Chromium and by its routes:
- *Ways past the stop on a changed count:* a double click, a held Enter, two changes in a row, a
  rename, a refused field, an outage of over 30 seconds, a frozen tab, and a script that comes late.
  Each was stopped.
- *The page:* typing across Back and a reload, a row that goes while its dialog is open, two accounts
  in one browser, eight windows, a door sign whose account is disabled, another time zone, a phone on
  its side, and screens left open across an upgrade from the release before.
- *The server:* its data cut short, altered, removed, linked or already in use, a mail relay that
  refuses or stalls, odd addresses, ADMIN_EMAIL set to a member's, and 1,300 invitations. With 120,000
  entries and 300 clearances, a search of the log took 0.2 seconds, and a start 0.5.

I found no lost entry, no panic, and no "Clear" beside a count that didn't balance.

### Bugs, worst first
Neither is as serious as bugs 1 to 3.

**6. The same screws are taken off the model twice, if their item has two fixings.**
- *Input.* Ann carries in 8 of "M4 screw", and fixes 4 and then 4 more, both at "Port flap". Bo
  confirms both. Then 2 screws come off. Ann presses Take off on the second row, and types 2. Bo
  records those same 2 on the first row. Two seconds later, she presses Record as loose.
- *Right answer.* She's stopped once, and 2 are loose. NOTES.md says that a count is refused if someone
  else has made an entry for that item since it was shown, so that two people can't count the same
  screws twice. Only their times tell the two rows apart.
- *What it did.* Her first press was saved with no warning, so 4 were loose, with 2 of them still on
  the model. That errs toward "Not clear", but has the crew looking for screws that aren't loose.

**7. The number carried in is filled in for you, as 1.**
- *Input.* Ann has 12 screws. She types "M4 screw" under "What are you taking in?", and presses Enter.
- *Right answer.* She's asked how many. NOTES.md says that a number of pieces isn't filled in for you,
  unless it can only be one. If the 1 is wanted here, that line has to say so.
- *What it did.* It saved 1, and said "Recorded as carried in." The Carry out dialog then had 1 filled
  in too, and another Enter balanced the item, with 11 never counted.

### For the owner to decide
README.md or NOTES.md names each of these gaps. I tried each, and it could hurt someone.
- **After a restore, a screen that wasn't reloaded can confirm the wrong part.** Bo's tablet was
  offline, asking him to confirm 4 of "M4 screw" at "Port flap". I restored a copy from before that
  fixing, and Ann fixed a "Pitot probe", which got the same number. His tablet caught up, the question
  still named the screws, and his yes confirmed the probe.
- **A restart takes lost pieces off the certificate for the same run.** Lena signed for "Run 42" with 2
  shims not found. The server restarted, and she signed for "Run 42" again. The certificate that stood
  had no rows and no search, and said "Every item above had been carried out, or confirmed as fixed to
  the model." The ticket keeps such pieces off later certificates, but here no run had come between.
- **The log's search for a corrected name misses the carry-in.** Ann carried in 12 of "M4 srew" and
  carried out 2. Bo corrected the name, and she carried out 10. A search for "M4 screw" found only the
  correction and the 10.

### Small things
- The log's search for "not found" says "No results", though an entry is marked "Not found". The
  Model's search for a person finds what they fixed, but not what they confirmed.
- On a phone, the first screen's totals run together at five digits, as "72,00572,003".
