# Notes

## Open questions
The brief leaves these open. Each says what the app does today.

- **Should a restored backup end the clearance? Settle this before the app is relied on.** It doesn't.
  If one stood when the backup was taken, the door says "Clear" again, whatever has gone in since,
  which rules 3 and 8 can't prevent. README.md says what to do by hand. The alternative is that the
  server ends it, by an entry in nobody's name.
- **Should an outage end it, or its signer's losing their role or account?** Neither does, though
  nothing can be recorded while the server is down. The alternative is that a lead signs again.
- **How is a doubt recorded when no clearance stands?** It isn't, since there's nothing to withdraw,
  so a lead can sign without hearing of it. Recording the missing thing as carried in does stop them.
- **May two people have the same name?** Yes, and the log doesn't then show which made an entry. The
  alternative is to refuse the second invitation.
- **Whose work is a fixing?** It's the work of whoever marked the part as fixed. Someone who only
  carried the part in may confirm it, or a crew of two could get stuck.
- **May a lead who worked inside sign?** Yes. Someone else still has to confirm the lead's fixings.
- **Who is "everyone"?** Anyone who can reach the server sees the door sign, with no account. The
  rest takes an account, since parts and notes can give away a customer's model.
- **What if something is lost for good, or too many were recorded?** Nothing can be written off, and
  the number in is never lowered. Someone has to put their name to carrying it out, and can explain
  in a note.
- **May a misspelled name be corrected?** Only by inviting them again before they accept. After their
  first entry the rules forbid it, since it would change the name on old entries and clearances.

## Who may do what
| | Visitor | Observer | Technician | Test lead | Admin |
|-|-|-|-|-|-|
| See whether the tunnel is clear, who signed, and how many pieces remain | yes | yes | yes | yes | yes |
| See the items, the log and past clearances | | yes | yes | yes | yes |
| Record, confirm someone else's fixing, and withdraw a clearance | | | yes | yes | |
| Sign a clearance, and record that the model has left | | | | yes | |
| See email addresses, invite people, give roles and disable accounts | | | | | yes |

Technicians and test leads are "the crew". An admin who also works in the tunnel uses a second account.

## Rules that must always hold
1. The tunnel is clear only when, for every item, the number in equals the number out plus the
   number confirmed as fixed.
2. Nobody confirms their own work.
3. Any later entry cancels the clearance, and no count changes without an entry.
4. Only a test lead signs a clearance, and only for the count that they were shown.
5. No more of an item is carried out or fixed than was carried in.
6. What was carried in, how many and by whom is never changed or removed.
7. The log is never rewritten, and each entry is in the name of the crew member who made it.
   That name is never changed or removed afterward.
8. A clearance has its own entry in the log, and the counts as they were signed. It's never changed,
   and once it has ended it never stands again.
9. A screen that has lost touch with the server stops saying that the tunnel is clear.
10. A visitor learns nothing of what the items are, or of what anyone wrote.

## Other rules
- Nobody joins without an invitation.
- Each carry-in is an item of its own, with a number, even if another has the same name. It holds
  from 1 to 9,999 pieces.
- A name, a location, a purpose or a reason needs a character that can be seen, and may not have a
  right-to-left override, which would reverse the number beside it.
- Anyone in the crew may carry out or fix what someone else brought in.
- A count is refused if someone else has made an entry for that item since it was shown, so that two
  people can't count the same screws twice.
- A tool can be fixed to the model, just as a part can.
- A fixing that's sent back, or taken off the model, is loose again. Whoever fixed it may do either.
- When the model leaves, its confirmed parts count as carried out. That's refused while any fixing
  is waiting, or if the list of fixings is over 2 MB, which usually takes more than 5,000.
- A lead is stopped once if the count changes on their screen after it has offered them the button
  to sign, or to take the model out.
- Anyone in the crew may withdraw a clearance, with a reason. That withdraws whichever one stands.
- A clearance never expires. A lead may sign again for the next run, which replaces it.
- The count sheet has every item with a piece inside, and every item that has moved since the
  last signing, whether or not that clearance still stands. While it does, the first screen shows its
  totals as they were signed.
- A screen asks for the status every two seconds while it's in view. It says "Status unknown" if
  nothing that it asked in the last ten seconds has been answered.
- A screen says "Checking" in place of "Clear" until such an answer has named that clearance.
- The number carried out or fixed isn't filled in for you, unless only one piece is left.
- A carry-out that was a mistake can be corrected at any time, which makes the pieces loose again.
