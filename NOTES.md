# Notes

## Who may do what
| | Visitor | Observer | Technician | Test lead | Admin |
|-|-|-|-|-|-|
| See whether the tunnel is clear, who signed, and how many pieces and searches remain | yes | yes | yes | yes | yes |
| See the items, the searches, the log and past clearances | | yes | yes | yes | yes |
| Record, confirm someone else's fixing, and withdraw a clearance | | | yes | yes | |
| Open a search, check an area, and record what was found or turned up | | | yes | yes | |
| Correct an item's name | | | yes | yes | |
| Sign a clearance, close a search, and record that the model has left | | | | yes | |
| See email addresses, invite people, give roles and disable accounts | | | | | yes |

Technicians and test leads are "the crew". An admin who also works in the tunnel uses a second account.

## Rules that must always hold
1. The tunnel is clear only when, for every item, the number in equals the number out plus the
   number confirmed as fixed. The number out includes the pieces that weren't found.
2. Nobody confirms their own work.
3. Any later entry cancels the clearance, and no count changes without an entry.
4. Only a test lead signs a clearance, and only for the count that they were shown.
5. No more of an item is out, fixed or missing than was carried in.
6. What was carried in, how many and by whom is never changed or removed. An item's name can be
   corrected, but the name that it was carried in under is never lost.
7. The log is never rewritten. Apart from those by which the server ends a clearance, every entry is
   in the name of the crew member who made it. That name is never changed or removed afterward, even
   to correct it.
8. A clearance has its own entry in the log, and the counts as they were signed. It's never changed,
   and once it has ended it never stands again.
9. A screen that has lost touch with the server stops saying that the tunnel is clear.
10. A visitor learns nothing of what the items are, or of what anyone wrote.
11. No clearance that was signed before the server started ever stands after it.
12. No invitation gives anyone a name that someone else has.
13. No clearance stands while a search is open.
14. A piece counts as not found only once two different people have checked every area since it was
    reported missing, and a lead has closed its search.
15. No certificate passes off a piece that wasn't found as one that was carried out.
16. A closed search never changes.
17. Correcting a name changes no count, and no other item.
18. A number of pieces is never filled in for you, unless it can only be one. The number carried in
    always starts blank, even for a tool.
19. No screen goes on saying "Clear" once the server has heard someone in the crew take that back.
20. Nobody counts, confirms or signs for something that someone else has changed since it was shown,
    without being stopped once.

## Other rules
- Nobody joins without an invitation.
- An invitation is refused if another account or invitation has that name, even a disabled or an
  expired one. It then saves and mails nothing. Withdrawing an invitation frees its name.
- Names are compared ignoring case, invisible characters, and spaces that are repeated or at either
  end. A tab or a no-break space counts as a space, and an accent counts however it was typed.
- Someone who's invited again may keep their name, even one that they already share. People who
  share a name go on working, and ADMIN_EMAIL can always add another "Admin".
- A misspelled name can only be corrected by inviting them again before they accept.
- The door sign is public. Anyone who can reach the server sees it, with no account.
- Each carry-in is an item of its own, with a number, even if another has the same name. It holds
  from 1 to 9,999 pieces.
- A name, a location, a purpose or a reason needs a character that can be seen, and may not have a
  right-to-left override, which would reverse the number beside it.
- Anyone in the crew may carry out or fix what someone else brought in.
- The number in is never lowered. If a piece is lost, or too many were recorded, someone reports it
  missing. One that's gone from the model is taken off first.
- A tool can be fixed to the model, just as a part can.
- A fixing is the work of whoever marked the part as fixed. Whoever only carried the part in may
  confirm another's fixing of it.
- A fixing that's sent back, or taken off the model, is loose again. Whoever fixed it may do either.
- When the model leaves, its confirmed parts count as carried out. That's refused while any fixing
  is waiting, or if the list of fixings is over 2 MB, which usually takes more than 5,000.
- A lead who worked inside may sign. Someone else still has to confirm the lead's fixings.
- Anyone in the crew may withdraw a clearance, with a reason. That withdraws whichever one stands.
- A clearance never expires, and outlasts its signer's role or account. A lead may sign again for
  the next run, which replaces it.
- The count sheet has every item with a piece inside, and every item that has moved since the
  last signing, whether or not that clearance still stands. While it does, the first screen shows its
  totals as they were signed.
- A piece that was never found doesn't keep its item on later sheets. Searches keeps the record.
- A screen asks for the status every two seconds while it's in view. It says "Status unknown" if
  nothing that it asked in the last ten seconds has been answered.
- A screen says "Checking" in place of "Clear" until such an answer has named that clearance.
- A carry-out that was a mistake can be corrected at any time, which makes the pieces loose again.
  That doesn't cover pieces that weren't found.

## Being stopped once
- What stops a job is a colleague's change since the screen showed it, however long ago that was, and
  however the screen came to hear of it. The next press goes through.

  | Job | What stops it |
  |-|-|
  | Carrying out, correcting a carry-out or a name, fixing, taking off, reporting missing, finding, closing a search, recording a turning up | Any entry for that item, or a restart |
  | Signing | Any entry, or a restart |
  | Confirming | A change to that fixing, or to its item's name |
  | Taking the model out | A change to any fixing, or to its item's name |
  | Sending back, checking an area | A restart |

- A check isn't an entry for an item. A change from before a lead was first offered the button to
  sign, or to take the model out, doesn't stop them.
- A person's own entry doesn't stop them once their screen shows it. Until then, it stops them once.

## When the server ends a clearance
- The server ends a clearance by one entry in nobody's name, which changes no count, and which the
  log's search and filter find. With no clearance standing, it writes nothing.
- That clearance is listed as "Ended by a restart" or "Ended by an unsaved entry". Its certificate
  warns that entries may be missing, and so do the first screen and the form for signing until a lead
  signs again, which they may do at once.
- A restart's entry has the time of the start, and is saved before anyone is answered.
- An entry is unsaved if someone in the crew tried it, and the server failed for any reason of its
  own. An outsider's try ends nothing, and nor does a change to an account, or an entry that's refused
  for what it says. The entry isn't saved later, so someone has to make it again.
- Screens then say "Status unknown", and why, within ten seconds. The server tries every second to
  save the ending, unless another entry has ended that clearance.
- Screens say the same while an entry from the crew has been waiting five seconds or more for the
  disk. That ends no clearance by itself.

## Correcting an item's name
- Anyone in the crew may correct any item, as often as needed, even one that's all out. The new name
  has the limits of a carry-in's, and may be another item's. It's refused if it's exactly the
  present name, so a change of case or spacing is a correction.
- A correction is one entry, which gives the name before and the name after. It cancels the
  clearance, and puts the item on the next sheet as if it had moved.
- From then on the item goes by its new name, in the suggestions too. The old name is still
  suggested if another item has it. The item's screen says what it was carried in as, if that differs.
- An entry keeps the name that its item had when it was made, and the log's search goes by that. A
  certificate keeps the names that were signed for, and a closed search the name at its closing.
  Where a sheet has another name for a closed search's item, the search gives that too.

## Searches
- A search has a reason, and is for some of one item's loose pieces or for no item. Searches are
  numbered from 1, and several may be open, even for one item.
- Missing pieces are unaccounted for, and can't be carried out or fixed. Found ones are loose again,
  and finding the last closes the search, with no checks and no lead.
- The areas are Intake, Test section, Diffuser and Fan. A check counts for each open search that the
  person's screen showed when they pressed the area's button, and for no other. It's refused if
  they've already checked that area for all of those.
- A check can't be taken back, and outlasts a restart and its maker's role or account.
- The lead who closes a search gives a reason. They may have opened it, and may be one of the two
  who checked an area. Its missing pieces then count as out, marked "not found".
- Pieces that turn up are recorded on the item, and are loose again. Their search and any earlier
  certificate still say that they weren't found.
- Opening, finding, checking, closing and turning up are one entry each.
- While a search is open the verdict is "Not clear", with the numbers of open searches and missing
  pieces. That's all that a visitor learns of searches. The drawing of the tunnel labels any missing
  pieces, as "2 missing", on the first screen and the door sign.
- The form for signing and the certificate list each search closed since the signing before.
- The declaration says how many of the sheet's pieces weren't found, if any. That includes one from
  an earlier run whose item is still on the sheet, and leaves out one that has since turned up.
