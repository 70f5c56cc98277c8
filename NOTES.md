# Notes

## Open questions about the spec

- **Can a meter move to another customer, or a wrong record be corrected?** The spec doesn't say, so neither can be done.
- **Is a request that isn't valid HTTP a malformed batch?** One with a broken `content-length` or chunk gets 400 `bad_http` from the HTTP library before any route runs, so it isn't counted in the refusals, though the owner's rule is any 400. Nor is a 408, or a 415 for a compressed body, which aren't 400s. A meter that only ever gets those, or 413, still goes unbilled with no entry.

## Rules that must always hold

1. A record that my meter sends more than once counts exactly once, even if its key was rotated in between.
2. A record that the service acknowledged is never lost or altered, however late it came.
3. A closed period's total never changes.
4. My meter's lifetime billed usage equals its closed period totals plus its pending adjustments.
5. An adjustment always lands in the earliest period that is still open.
6. Only my meter's current key can add to my bill, only an operator can issue one, and only staff can read my usage. Another meter can learn nothing of it.
7. A period never closes before its cutoff, and once it has closed its invoice is always there, with my meter's usage and each of its adjustments exactly once.
8. Every resend is kept for staff to see, so a conflict never goes unheard of.
9. A cutoff moves only when the owner gives a new value for it.
10. After the first start, two periods never close at once unless an operator confirms it.
11. A refused record or batch changes no bill, and staff can always see that it happened.

## Other rules that a user would notice

- A record is known by its meter and the `id` that the meter gave it. If an id comes again with another time or quantity, the first stands, and the second is kept as a conflict and never billed. A reading that's resent under a new id is billed twice.
- A billing period is a calendar month in UTC, the same for every customer.
- A meter's lifetime billed usage is all of its usage that took place in periods which have closed. On-time usage in an open period isn't billed yet, so it's shown apart.
- The console is the operator's JSON routes, with no web page.
- An invoice line has a quantity and no price.
- A record is late from the instant of the cutoff, by the server's clock when the record is saved.
- While the clock is in doubt, an upload gets 503 even if it's malformed or its meter has no allowance left. A bad key still gets 401, and a body that's too large 413.
- Doubt is judged by the `CUTOFF_HOURS` that a start gives. If that puts the clock in doubt, the value is saved and nothing closes, not even a period that was due by the old value.
- A period's invoice can be downloaded only once it has closed. Until then the reply is 409.
- Periods whose cutoffs passed before the server's first start are closed and have no invoice, so their records become adjustments. That usage is billed however old it is, even if an earlier system billed it.
- An invoice has no line for a meter with no records billed in that period. A meter with only adjustments has a usage line of 0.
- If an invoice's adjustments don't match its totals, as when the data is damaged, its download gets 500 or is cut short, and the log says why. A client has to throw away a download that didn't end cleanly.
- A batch has at most 1,000 records, and is saved whole or not at all. One malformed record gets the whole batch a 400, which uses no allowance.
- A meter's entry in the refusals stays for good, even once its records have been resent and counted. Of several early records in a batch, the reason names the last.
- A refusal is saved before its reply is sent. If it can't be, as on a full disk, the upload gets that error instead, and the meter resends.
- A meter may send 100,000 records at once, and 100,000 more each day, counting resends. Past that it gets 429. A restart resets the allowance, and a new key doesn't. Each meter has its own.
- A meter has at most one key. Rotating or withdrawing it stops the old one at once. Issuing fails if it has one, and rotating fails if it has none, so if the reply with a new key is lost, rotate.
- An operator who logged in over ten minutes ago has to send `{"password": …}` to issue or rotate a key.
- Operators are added only by the server's settings. One can remove any other member of staff. The keys that a removed operator issued keep working until they're rotated or withdrawn.
- A meter can't be removed, and records are kept for good.
