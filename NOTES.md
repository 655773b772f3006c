# Notes

## Rules that must always hold
src/rules.stet refers to these by their numbers.

1. The tunnel is clear only when, for every item, the number in equals the number out plus the
   number confirmed as fixed. The number out includes the pieces that weren't found.
2. Nobody confirms their own work.
3. Any later entry cancels the clearance, and no count changes without an entry.
4. Only a test lead signs a clearance, and only for the count that they were shown.
5. No more of an item is out, fixed or missing than was carried in.
6. What was carried in, how many and by whom is never changed or removed. An item's name can be
   corrected, but the name that it was carried in under is never lost.
7. The log is never rewritten. Apart from those by which the server ends a clearance, every entry is
   in the name of the crew member who made it. That name is never changed or removed afterward, even
   to correct it.
8. A clearance has its own entry in the log, and the counts as they were signed. It's never changed,
   and once it has ended it never stands again.
9. A screen that has lost touch with the server stops saying that the tunnel is clear.
10. A visitor learns nothing of what the items are, or of what anyone wrote.
11. No clearance that was signed before the server started ever stands after it.
12. No invitation gives anyone a name that someone else has.
13. No clearance stands while a search is open.
14. A piece counts as not found only once two different people have checked every area since it was
    reported missing, and a lead has closed its search.
15. No certificate passes off a piece that wasn't found as one that was carried out.
16. A closed search never changes.
17. Correcting a name changes no count, and no other item.
18. A number of pieces is never filled in for you, unless it can only be one. The number carried in
    always starts blank, even for a tool.
19. No screen goes on saying "Clear" once the server has heard someone in the crew take that back.
20. Nobody counts, confirms or signs for something that someone else has changed since it was shown,
    without being stopped once.

## People
- An invitation is refused if another account or invitation has that name, even a disabled or an
  expired one. It then saves and mails nothing. Withdrawing an invitation frees its name.
- Names are compared ignoring case, invisible characters, and spaces that are repeated or at either
  end. A tab or a no-break space counts as a space, and an accent counts however it was typed.
- Inviting someone again before they accept is the only way to correct their name. They may keep one
  that they already share, as each admin that ADMIN_EMAIL adds is called "Admin".

## Counting and fixing
- Each carry-in is an item of its own, with a number, even if another has the same name. It holds
  from 1 to 9,999 pieces.
- A name, a location, a purpose or a reason needs a character that can be seen, and may not have a
  right-to-left override, which would reverse the number beside it.
- Anyone in the crew may carry out or fix any tool or part, whoever brought it in.
- If too many were recorded, someone reports the rest missing. A piece that's gone from the model is
  taken off first.
- A mistaken carry-out can be corrected at any time, which makes the pieces loose again. That doesn't
  cover pieces that weren't found.
- A fixing is the work of whoever marked it as fixed, so whoever only carried it in may confirm it.
- A fixing that's sent back, or taken off the model, is loose again. Whoever fixed it may do either.
- When the model leaves, its confirmed parts count as carried out. That's refused while any fixing
  is waiting.

## Correcting an item's name
- Any item's name can be corrected, as often as needed, even one that's all out. The new name has the
  limits of a carry-in's, and may be another item's. It's refused if it's exactly the present name, so
  a change of case or spacing is a correction.
- The entry gives the name before and the name after, and puts the item on the next sheet as if it
  had moved. The log's search goes by the name that each entry has.
- From then on the item goes by its new name, in the suggestions too. Its screen says what it was
  carried in as, if that differs. Where a sheet has another name for a closed search's item, the
  search gives that too.

## Searches
- A search has a reason, and is for some of one item's loose pieces or for no item. Searches are
  numbered from 1, and several may be open, even for one item.
- Opening, finding, checking, closing and turning up are one entry each.
- Missing pieces are unaccounted for, and can't be carried out or fixed. Those that are found, or that
  turn up later, are loose again. A closed search and any earlier certificate still say that the
  latter weren't found.
- The areas are Intake, Test section, Diffuser and Fan. A check counts for each open search that the
  person's screen showed when they pressed the area's button, and for no other. It's refused if
  they've already checked that area for all of those.
- A check can't be taken back, and outlasts its maker's role or account.
- The lead who closes a search may have opened it, and may be one of the two who checked an area.
- While a search is open the verdict is "Not clear", with the numbers of open searches and missing
  pieces. The drawing of the tunnel labels any missing pieces, as "2 missing".

## Clearances
- A lead who worked inside may sign.
- The sheet has every item with a piece inside, and every item that has moved since the last signing,
  whether or not that clearance still stands. A piece that wasn't found doesn't keep its item there.
- The form for signing and the certificate list each search closed since the signing before.
- The declaration says how many of the sheet's pieces weren't found, if any. That includes one from
  an earlier run whose item is still on the sheet, and leaves out one that has since turned up.
- While a clearance stands, the first screen shows its totals as they were signed.
- A clearance never expires, and outlasts its signer's role or account. A lead may sign again for
  the next run, which replaces it.
- A withdrawal needs a reason, and ends whichever clearance stands. The form for signing then warns
  of it.
- A screen asks for the status every two seconds while it's in view. It says "Checking" in place of
  "Clear" until an answer has named that clearance, and "Status unknown" if nothing that it asked in
  the last ten seconds has been answered.

## Being stopped once
- A job is stopped once by a colleague's change, or by a restart, since the screen showed what it's
  about. That's however long ago it was, and however the screen came to hear of it.

  | Job | What stops it |
  |-|-|
  | Carrying out, correcting a carry-out or a name, fixing, taking off, reporting missing, finding, closing a search, recording a turning up | Any entry for that item, or a restart |
  | Signing | Any entry, or a restart |
  | Confirming | A change to that fixing, or to its item's name |
  | Taking the model out | A change to any fixing, or to its item's name |
  | Sending back, checking an area | A restart |

- A check isn't an entry for an item. A change from before a lead was first offered the button to
  sign, or to take the model out, doesn't stop them.
- A person's own entry from another screen stops them too, unless this one has shown it.

## When the server ends a clearance
- The server ends a clearance by one entry in nobody's name, which changes no count, and which the
  log's search and filter find. With no clearance standing, it writes nothing.
- That clearance is listed as "Ended by a restart" or "Ended by an unsaved entry". Its certificate
  warns that entries may be missing, and so do the first screen and the form for signing until a lead
  signs again, which they may do at once.
- A restart's entry has the time of the start.
- An entry is unsaved if someone in the crew tried it, and the server failed for any reason of its
  own. An outsider's try ends nothing, and nor does a change to an account, or an entry that's refused
  for what it says. The entry isn't saved later, so someone has to make it again.
- Screens then say "Status unknown", and why, within ten seconds. The server tries every second to
  save the ending, unless another entry has ended that clearance.
- Screens say the same while an entry from the crew has been waiting five seconds or more for the
  disk. That ends no clearance by itself.
