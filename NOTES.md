# Notes

## Rules that must always hold

1. A record that my meter sends more than once counts exactly once, even if its key was rotated or its customer changed in between.
2. A record that the service acknowledged is never lost, however late it came, and always stays as my meter sent it.
3. A closed period's total and its invoice never change, whatever is corrected and whoever has the meter now.
4. My meter's lifetime billed usage equals its closed period totals plus its pending adjustments. Those add up to the standing quantities of my records whose own periods have closed, however often they're resent or corrected.
5. An adjustment or a late correction always lands in the earliest period that is still open.
6. Only my meter's current key or a correction by staff can change what it's billed for, only an operator can issue a key, and only staff can read my usage. Another meter can learn nothing of it.
7. A period never closes before its cutoff, and once it has closed its invoice is always there, with my meter's usage and each of its adjustments and late corrections exactly once.
8. Every resend is kept for staff to see, and a conflict is listed until a correction settles it, so none goes unheard of.
9. A cutoff moves only when the owner gives a new value for it.
10. After the first start, two periods never close at once unless an operator confirms it.
11. A refused record or batch changes no bill, and staff can see that it happened, within the limits that README.md gives.
12. Every correction is kept for good, with who made it and why. It applies once, and no resend undoes it.
13. Only an operator can change whose meter it is. A change that got 200 is never lost, and changes no quantity.
14. Whatever is still to be billed for a meter goes to the customer that it has now, whenever the usage took place.
15. What staff are told of a conflict always agrees with what's billed.
16. An upload that the service failed to save costs my meter none of its allowance.

## Other rules that a user would notice

- The console is the operator's JSON routes, with no web page.
- On-time usage in an open period isn't billed yet, so a meter's statement shows it apart, as `unbilled`.
- A record, a correction or a change of customer is too late for a period from the instant of its cutoff, by the server's clock when it's saved.
- Periods whose cutoffs passed before the server's first start are closed and have no invoice, so their records become adjustments. That usage is billed however old it is, even if an earlier system billed it.
- Doubt is judged by the `CUTOFF_HOURS` that a start gives. If that puts the clock in doubt, the value is saved and nothing closes, not even a period that was due by the old value.
- Asking for an open period's invoice gets 409.
- An invoice has no line for a meter with no records or corrections billed in that period. A meter with only adjustments or late corrections has a usage line of 0.
- If an invoice's adjustments and corrections don't match its totals, as when the data is damaged, its download gets 500 or is cut short, and the log says why. A client has to throw away a download that didn't end cleanly.
- An upload, a correction or a change of customer is refused for the first of these that applies: a caller who isn't allowed (401 or 403), a body that's too large (413), a clock in doubt (503), a malformed body (400), no allowance left (429), or an unknown meter (404). The 503 comes even if a change names the customer that the meter already has.
- After those checks, the first correction that can't be made is the one that's named. It's checked for its record, then its number, and then what it settles.
- A correction that settles a conflict may give any quantity. A `settles` whose own quantity no record could have is malformed (400).
- A request that's too much work gets 422 `over_cpu` and saves nothing. Settling takes work for each key that sent the conflict, so 1,000 conflicts that were each sent under 30 keys have to be settled in parts. An upload can get it too, as when it resends settled conflicts that came under hundreds of keys, and a retry may work.
- An `idempotency-key` header is ignored on uploads and corrections, so a retry of a saved correction gets 409 `wrong_number`. A registration or a change of customer that repeats one gets the first reply and changes nothing. Without one, the change of customer that's saved last stands, even if it's a slow retry.
- Newest first, for corrections, is the reverse of the order in which they were saved, even within one request or if the clock was set back.
- A refusal is saved before its reply is sent. If it can't be, as on a full disk, the upload gets that error instead, and the meter resends.
- A meter's entry in the refusals stays for good, even once its records have been resent and counted. Of several early records in a batch, the reason names the last.
- An upload holds its share of the allowance while it's being saved. That's used up only if it was saved or may have been, even if its reply is lost. One that's stopped by a panic or a limit always gets it back, since nothing can then tell how far it got. A restart resets the allowance, and a new key doesn't.
- A meter has at most one key. Rotating or withdrawing it stops the old one at once. Issuing fails if it has one, and rotating fails if it has none, so if the reply with a new key is lost, rotate.
- An operator who logged in over ten minutes ago has to send `{"password": …}` to issue or rotate a key.
- Operators are added only by the server's settings. One can remove any other member of staff. The keys that a removed operator issued keep working until they're rotated or withdrawn.
- A meter can't be removed.
