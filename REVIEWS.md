# Reviews

## 2027-01-07, of a0426c5

I found two small bugs. Neither changes a bill or loses data.

### What I tried

All of it was on the built server, except for wrong clocks and the late credit, which were in scenes.

- Three random histories against a model of my own, with about 5,000 records and 7,000 corrections each, rotations, changes of customer, settled conflicts, kills and six closed periods. They had ids that are prefixes of each other, times a microsecond apart, and the years 0 and 1969. Every invoice, lifetime total and paged list matched.
- Uploads, corrections, changes of customer and downloads racing across a real cutoff, and then a kill. Also 16 copies at once of an upload, a correction and a rotation, and a key withdrawn or a member of staff removed in the middle of a request.
- The routes as a stranger, a meter and billing staff. Odd times, numbers, ids, cursors, settings and idempotency keys, and hostile bodies of up to 512 KB.
- 120,000 meters with keys, and an invoice of 11.8 million lines. It took 29 s, and came out the same six times at once during uploads. A download that a stop or a kill cuts short ends in an error, even over HTTP/1.0.
- Each data file of a small store cut in half or removed, and a second server on the same data. It either kept its totals or refused to start.

### Bugs

1. **A conflict's explanation says that it isn't billed when it is.**
   - Input: m1 sends record `e` of 100, and then `e` again with the same time and 40, which is a `conflict`. Staff send `{"reason":"x","corrections":[{"record":"e","number":1,"quantity":40}]}`, with no `settles`. Then `GET /conflicts`, or `GET /meters/m1/records/e`.
   - Right: the conflict stays listed, but its `why` doesn't say that the 100 stands and the 40 is unbilled. NOTES.md says that a conflict is billed if staff correct the record to its quantity, and the record's `standing_quantity` is now 40.
   - Seen: "The meter had already used this id for 100 at 2026-12-05T00:00:00.000Z. That record stands, and this one is not billed." `GET /conflicts` shows no standing quantity, so someone who works from that list is told that 40 is still unbilled.

2. **Corrections for an impossible meter id are refused in the wrong order.**
   - Input: `POST /meters/-x/corrections` with `{}`, once normally and once while the clock is in doubt.
   - Right: 400, and 503 `clock_in_doubt`. NOTES.md puts both ahead of an unknown meter's 404, and the unknown meter `m9` gets them.
   - Seen: 404 both times.

### For the owner to decide

README.md or NOTES.md names each of these, and the program does as they say.

- **A wrong clock at the very first start stops billing, and the data can't be mended.** I started new data in 2037 and restarted it on 2027-03-02. A record of March 2027 was `deferred` to 2037-03, March's invoice got 404, and `clock_in_doubt` was false. Should a clock that's years behind the earliest open period at least raise a warning?
- **Short jumps of the clock add up.** "One period early" is for each jump. Three jumps of a month each, and then a return to 2027-03-05, left March, April and May closed for good, with March's usage waiting for June.
- **A credit goes to a customer who never paid.** ann was billed 100 for February, m1 moved to bob, and staff voided the record. bob's March invoice has the -100, and ann gets nothing back. So a closed invoice that names the wrong customer can't be put right here.
- **A retry of a change of customer can undo a later one.** After bob and then cy, sending bob again makes the meter bob's. With the first request's `idempotency-key` it stays cy's, but the reply is 200 and says bob. No route shows who changed a customer, or when.
- **A record of any age is billed.** One dated 1970-01-01, as from a meter whose clock was reset, became an adjustment, and nothing marks it for staff.
- **An upload can get 422 `over_cpu` too,** which NOTES.md says only of settling, and `GET /refusals` doesn't show it. It's unlikely to matter: it took 999 settled conflicts that had each been resent under about 390 keys, and the retry worked.

## 2027-01-07, of 5d9d16c

I found no new bug. The code hasn't changed since the review above, so its two bugs still stand, and I looked where it didn't.

### What I tried

All of it was on the built server, except for the full disk, failed syncs, power loss and wrong clocks, which were in scenes.

- Data that the first release wrote (9e6a323), upgraded at once and by way of cba642d and bbb787b, after kills and after clean stops. Keys, logins and totals were kept, and its 30,000 conflicts could all be settled. Going back to 9e6a323 or bbb787b was refused, and lost nothing.
- 24 kills during uploads from eight meters, 3.8 million records in all, with a limit on file size making writes fail in eight of the rounds. No acknowledged batch was lost, none was half saved, and the invoice added up.
- A full disk and failing syncs across a cutoff, and then a power loss. February closed by itself once the disk worked. Also a full memory with 41,000 meters, after which a restart closed the period and gave its invoice.
- Staff accounts: odd names and passwords, a change of password, two operators removing each other at once, `OPERATOR_NAME` set to a present or removed member's name, and a meter with a member's id. Also a login and a key made while the clock was ten years ahead, and a first start in 1970.
- About 70 uploads with odd headers, paths and encodings. Each 400 from `/usage` was counted, as were 7,001 from 32 connections at once. An allowance stayed at 100,000 across 16 connections. A leap second, `2026-12-31T23:59:60Z`, is billed in January.
- Slow links: an upload that took 130 s, and a download that took as long.
- 784,000 conflicts settled, and one record with 20,000 corrections and 20,000 conflicts. The lists stayed quick, and the invoice added up.
- The data folder reached through a link, deleted while in use, and swapped for an older copy while in use. After the deletion, uploads got 503. After the swap one more got 200, and was missing from the copy, and then they got 503 and the log said why.

### For the owner to decide

These are besides the six above. None breaks a rule in README.md or NOTES.md.

- **A meter that starts its ids again can't be billed rightly.** m2 sent id `1` of 100 for November, and then, as after a reset, id `1` of 40 for January, which is a `conflict`. Accepting it as README.md says took 60 off November and put nothing in January, so 140 of usage is billed as 40. Staff can correct the record to 140, but that's all November's, and they can't add a record. Should a conflict with another time be acceptable as a record of its own?
- **A meter can go unbilled with nothing in `GET /refusals`.** A backlog of 1,001 records in one batch is listed, but one of 9,000 gets 413 and isn't. Nor is a meter that missed a rotation and gets 401, and `GET /meters` doesn't say when a meter was last heard from. These exceptions are as the owner asked, but rule 11 in NOTES.md says that staff can "always" see a refusal.
- **Uploads that the server fails to save use up the meter's allowance.** On a full disk, a meter retried one batch of 1,000 and got 507 a hundred times. Once there was room it got 429, with nothing of it stored. It then earns one such batch every 14 minutes, so near a cutoff a backlog could become adjustments. Should these be refunded, as they are while the clock is in doubt?
- **A removed operator's keys can't be picked out.** otto issued a key and was removed, and the key then added 1,000,000,000 to a bill. That it keeps working is as the owner asked, but no route says who issued a key, so none says which to rotate.
- **Two people with one name look the same in the corrections.** bea made one and was removed, and a new bea made another. Both show only `"by": "bea"`.
