# Late usage deduplication

An HTTP service that takes usage records from meters and counts each one once, however often it's resent and whichever of the meter's keys it comes under. At each billing period's cutoff it freezes that period's totals. A record that comes later becomes an adjustment in the earliest open period. Staff can correct a record, and each correction is kept. An operator can move a meter to another customer. NOTES.md has the rules, and the choices made where SPEC.md is silent.

## Running it

    stet build
    OPERATOR_NAME=olga OPERATOR_PASSWORD='a long password' tmp/main

| Setting | Default | |
|-|-|-|
| `OPERATOR_NAME`, `OPERATOR_PASSWORD` | | Adds an operator, the first time that the name is used |
| `CUTOFF_HOURS` | The saved value, or 48 for new data | How long after a month ends (in UTC) its period closes. It's saved, and a start with it missing or blank keeps it. Lowering it can close a period at once, for good |
| `HOST`, `PORT` | 127.0.0.1, 8080 | Where it listens |
| `DATA` | data | The folder for its data |

In another shell, register a meter, send a record, rotate the key and send the record again:

    field() { python3 -c "import json, sys; print(json.load(sys.stdin)['$1'])"; }
    api() { curl -s -H "Authorization: Bearer $1" "127.0.0.1:8080$2" "${@:3}"; echo; }

    olga=$(curl -s 127.0.0.1:8080/login --json '{"name":"olga","password":"a long password"}' | field token)
    api $olga /meters --json '{"id":"m1","customer":"ann"}'
    key=$(api $olga /meters/m1/key -X POST | field key)

    usage='{"records":[{"id":"r1","at":"2026-01-15T08:00:00Z","quantity":1200}]}'
    api $key /usage --json $usage    # deferred, since January 2026 has closed
    key=$(api $olga /meters/m1/key/rotate -X POST | field key)
    api $key /usage --json $usage    # merged

    api $olga /meters/m1/records/r1  # why
    api $olga /meters/m1             # 1200 in pending adjustments

    fix='{"reason":"spike","corrections":[{"record":"r1","number":1,"quantity":120}]}'
    api $olga /meters/m1/corrections --json $fix  # a difference of -1080

## When the clock is in doubt

Closing is final, and the service can't know the true time. So the clock is *in doubt* while it's at or past the cutoffs of both of the two earliest open periods, whether it jumped, the server was down that long, or `CUTOFF_HOURS` was lowered. Until that ends, no period closes by itself, and an upload gets 503 `clock_in_doubt`, saves nothing and uses no allowance. So does a correction, or a change of customer. All else that staff can do still works, `GET /periods` has `"clock_in_doubt": true`, and the log says what to do.

- If the clock is wrong, correct it, and all goes on without a restart. If `CUTOFF_HOURS` is, restart with the right value.
- If both are right, an operator sends `POST /periods/close` with `{"through": "2027-04"}`, naming the latest period whose cutoff has passed. That closes every period through it, for good. Any other period gets 409 `wrong_period`, and asking when there's no doubt gets 409 `not_in_doubt`.

This has two limits. A shorter jump can still close one period early, and such jumps add up, since each can close one more. And the clock at the very first start is trusted.

## Routes

Callers send `Authorization: Bearer` with a login's token or a meter's key. An operator may also use the billing routes.

| Who | Route | |
|-|-|-|
| A meter | `POST /usage` | Takes `{"records": [{id, at, quantity}]}`, and returns each record's outcome |
| An operator | `POST /meters` | Registers `{id, customer}` |
| | `POST /meters/:meter/customer` | Takes `{customer}`, and returns the meter's `id` and `customer` |
| | `POST /meters/:meter/key` | Issues the meter's key, which is shown only in this reply |
| | `POST /meters/:meter/key/rotate` | Replaces the key |
| | `DELETE /meters/:meter/key` | Withdraws the key |
| | `POST /staff`, `GET /staff`, `DELETE /staff/:id` | Adds billing staff with `{name, password}`, lists staff, or removes someone |
| | `POST /periods/close` | Takes `{through}` while the clock is in doubt, and returns what `GET /periods` then does |
| Billing staff | `GET /periods` | Each period's cutoff, or when it closed, and `clock_in_doubt` |
| | `GET /periods/2027-02/invoice.csv` | A closed period's invoice lines: a `usage` line for each meter, then an `adjustment` line for each late record, and then a `correction` line for each late correction that made a difference |
| | `GET /meters` | The meters, with their customers, and each `key`'s `id`, `issued_at` and `last_used_at` |
| | `GET /meters/:meter` | Its total in each period, and its lifetime billed usage |
| | `GET /meters/:meter/records` | Its records |
| | `GET /meters/:meter/records/:id` | Why a record was counted or deferred, and why each resend was merged |
| | `POST /meters/:meter/corrections` | Takes `{reason, corrections: [{record, number, quantity, settles}]}`, and returns the `corrections` in order |
| | `GET /meters/:meter/records/:id/corrections` | A record's corrections, by number |
| | `GET /corrections` | Everyone's corrections, newest first |
| | `GET /conflicts` | Ids that came again with other contents and haven't been settled, newest first |
| | `GET /refusals` | Each meter that has had an upload refused, in order of id |
| All staff | `POST /login`, `POST /logout`, `POST /password` | The last takes `{password, new_password}` |
| Anyone | `GET /healthz` | |

Meters, records, resends, corrections, conflicts and refusals come in pages. Pass a page's `next` as `?from=`, and `limit` for up to 1,000 at a time.

A record's `id` is the meter's own, and has to be the same in every resend. `at` is when the usage took place, in the years 0 to 9999 in UTC. `quantity` is how much was used, and not a running total, as a whole number up to 1,000,000,000. Ids of records, meters and customers have up to 64 letters, digits or `- _ . :`, and start with a letter or digit.

| Outcome | The record |
|-|-|
| `counted` | Is new, and is billed in its own period |
| `deferred` | Is new and late, and is an adjustment in the period `billed_in` |
| `merged` | Had already come, and isn't counted again |
| `conflict` | Has an id that had already come with another time or quantity. The first stands |
| `too_early` | Is dated over 24 hours ahead, and is only counted in `GET /refusals`. It can be sent again later |

An entry in `GET /refusals` has `meter`, `customer`, `too_early_records`, `malformed_batches`, `last_at` and `last_reason`. A malformed batch is an upload under a working key that got 400, or 413 for a body of over 524,288 bytes (512 KiB). Neither uses any allowance. The counts are of every sending, repeats too. `last_at` is the server's time of the latest refusal, and `last_reason` has at most 200 characters.

These refusals aren't counted:

- A body of over 4,194,304 bytes (4 MiB), which gets 413 without being read.
- A 413 while the clock is in doubt.
- Any other status, such as 401, 408, 415, 422, 429, 503 or 507, and a request that isn't valid HTTP, such as one with a broken `content-length` or chunk.

A 401 doesn't say which meter got it, so look for those in `GET /meters`. A key's `last_used_at` is the server's time when it was last used, whatever the reply, or null if it never was. Using an old key doesn't change it. So **if it stays null** for longer after `issued_at` than the meter goes between uploads, the meter has missed a rotation, or has gone silent.

`last_used_at` may leave out the last five minutes' use, or any since the disk filled, and otherwise survives a restart. It never goes back, so a use while the server's clock was ahead hides later ones, until the clock passes that time or the key is rotated.

## Correcting a record

A correction's `quantity`, from 0 to 1,000,000,000, becomes the record's *standing quantity*, so 0 voids it. The record keeps its first `quantity` and its time, and shows its `standing_quantity` and its count of `corrections`. Uploads are still compared with what was first sent.

A request has a `reason` of 1 to 200 characters that isn't blank, and 1 to 1,000 corrections, which are taken in order and saved whole or not at all. `number` is 1 for a record's first correction, 2 for its second, and so on. Any other gets 409 `wrong_number`, so a retry or a race can't apply twice. A 409, or the 404 for an unknown record, names it in `record`. No refused request counts among the meter's refusals.

Only the *difference* from the last standing quantity is billed. If the record's own period is open, it goes into that period's usage. Otherwise the correction is late, and counts among the adjustments of the earliest open period, which may then be negative. Its invoice line has the signed difference, and the record's period, id and time. Those lines are in order of meter, time, record id and number. A difference of 0 changes no total and adds no line.

To settle one of the record's listed conflicts, add `"settles": {"at": …, "quantity": …}`. That reading then leaves `GET /conflicts` for good, whichever key sends it, and has `"settled": true` among the record's resends. Naming any other reading gets 409 `no_such_conflict`.

Each resend or conflict is shown with its own `at` and `quantity`, and with its record's time and present standing quantity, as `record_at` and `standing_quantity`. The service can't know whether a conflict is the same reading or another, so staff decide. Until it's settled, its `why` warns that it may be separate usage if the times differ, and says what's now billed if the record has been corrected.

| If the conflict is | Correct the record to |
|-|-|
| The same reading, with the right quantity | The conflict's quantity. That **replaces** the record's |
| Separate usage, as when a meter was reset and started its ids again | The standing quantity **plus** the conflict's. Add it once, however many times or keys it's listed with |
| Wrong, or already in the standing quantity | The standing quantity, which dismisses it |

Adding has a limit: the added usage is billed as the first record's, under that record's time and period. So if that period has closed, it's a late correction, and it's never usage of the month in which it took place. The sum can be at most 1,000,000,000, like any quantity.

A correction is shown with `meter`, `record`, `number`, `quantity`, `difference`, `billed_in`, `reason`, `by`, `made_at` and any `settles`.

## Changing a meter's customer

`POST /meters/:meter/customer` gives the new customer whatever is still to be billed for the meter: its usage, adjustments and corrections, whenever the usage took place. Nothing is split by date, so **this isn't a way to share a month between two tenants.**

A closed period's invoice never changes, and goes on naming the customer that the meter had at its cutoff. A late record or correction for that period is still to be billed, so it goes to the new customer, even if it's a credit for usage that the old one paid for.

The meter keeps its id, key, allowance, records, resends, corrections and totals, and needn't have a key. It can be changed any number of times. Naming the customer that it already has gets 200 and changes nothing, so a retry is safe.

## What's proved

These take it as given that the libraries work as they say. They share four limits:

- Every time is by the server's clock, so [a wrong clock](#when-the-clock-is-in-doubt) can still close a period early.
- They're about what the service decides and stores. Reading a request, knowing who sent it, writing the reply or the CSV, and surviving a crash are only tested.
- It isn't proved that a change gets saved. The store can refuse any, as when the disk is full, the key has just been withdrawn, or it's too much work. Nothing changes then.
- Two rules need an operator: changing a customer, and closing several periods at once. In the two routes that do those, the caller's role is checked on every call. It's proved that nothing else does them without an operator.

For every route and job:

- A stored record is never removed, nothing in it changes but its standing quantity and its count of corrections, and a meter has one record for each id.
- A stored correction is never changed or removed. A record's corrections are numbered from 1 with no gap, and each one's difference is from the quantity before it. The record's standing quantity is its last correction's, or the one first sent if it has none.
- A record's own period is the month that its time is in. A record or a correction is billed there if that's open when it's saved, and otherwise in the earliest open period.
- No period closes before its cutoff, which is `CUTOFF_HOURS` after midnight UTC at its month's end. Only a restart can change that setting.
- After the first start, a period closes without an operator only if it's the only one that's due. So none closes by itself while the clock is in doubt.
- A closed period never opens again, and nothing that's on its invoice changes, including its customers.
- Every open period of a meter goes to the customer that it has now.
- Only an operator changes a meter's customer.
- A period is never removed from the list of periods, and every closed period in which a record or a correction is billed is on it.
- A meter's usage and adjustments in each period are the sums of the stored records and differences that belong there.
- A meter's lifetime billed usage equals its closed totals plus its pending adjustments. It also equals the sum of the standing quantities of all its records whose own periods have closed.
- A stored resend is never removed, and its count never falls. It's marked as a conflict exactly when its time or quantity differs from the record's as first sent. Once it's marked as settled, it stays so.
- A meter's entry in the refusals is never removed, and its counts never fall.

For the calendar:

- The clock is in doubt exactly when it's at or past the cutoffs of both of the two earliest open periods.
- An operator's request to close periods succeeds exactly when the clock is in doubt and it names the latest period that's due. It then closes every period through that one. Otherwise it changes nothing.
- If `CUTOFF_HOURS` has no value, the saved one is kept.

For an upload, once it's known to be well formed and within its meter's allowance:

- If the clock is in doubt, it's refused and changes nothing.
- Otherwise each record gets the outcome in the table above, and that agrees with what's stored. An id that the meter already has stored adds nothing to any total, whichever key sent it. That a rotated key stands for the same meter is only tested.
- No correction, and no stored record's standing quantity, is changed.
- Each `merged` or `conflict` outcome adds one to the stored count of that resend.
- Each `too_early` outcome adds one to the meter's `too_early_records`, and nothing to any total.
- Other meters' records, totals and refusals aren't changed, and they make no difference to the reply. This says nothing of how long the reply takes.

For a request of corrections, once its meter and its author are known:

- A correction is rejected if its record doesn't exist or its number isn't the next. Otherwise only what it `settles` can get it rejected.
- If the request is saved, each correction in it is new, and is stored under its record and number, with its quantity, what it settles, the reason, the author and the time.
- A saved request changes no other meter's totals, and no record that it doesn't name. A difference of 0 changes no total.

For a change of customer that's well formed, and doesn't repeat an `idempotency-key`:

- If the clock is in doubt or the meter is unknown, it's refused and changes nothing.
- Otherwise the meter is the new customer's, and so is each of its open periods whose cutoff is still to come. A period whose cutoff has passed keeps its customer, even if it hadn't been closed yet.
- No total, record, resend, correction or refusal changes, and no other meter. Naming the customer that it already has leaves the meter as it was.

Counting a malformed batch adds one to its meter's `malformed_batches`, and changes nothing outside that meter's entry in the refusals.

For a closed period's invoice whose pages are read to the end, whatever is saved between them:

- Each meter that has a total in the period has exactly one usage line, with that period's customer and usage. No other meter has one.
- Each adjustment line is one of the period's stored adjustments, none comes twice, and none with a quantity above 0 is missing. That holds because **every download checks** the lines that it reads from the disk's index, and stops if they're wrong. It isn't proved that the check always passes.
- By the same check, the correction lines are exactly the period's stored late corrections whose difference isn't 0, each once and in order.

## What's only tested or checked at run time

Tested:

- That the routes for uploads, corrections, changes of customer and confirmations pass what was sent to the proved code, that a rejected request of corrections saves nothing, and that an open period's invoice is refused.
- That a download finishes, has the adjustments of 0 too, and sends the lines that it read as CSV. The proof has its own copy of the route's loop over the pages. Tests use pages of one to three rows while records and corrections arrive, 3,003 meters of which 2,001 in a row have no line, 70,000 adjustments and 20,000 corrections.
- What's in the replies, the explanations and the lists of conflicts and corrections, which are also read from indexes on disk. Generated histories compare outcomes, customers, balances, invoices, resends, corrections, conflicts, what a conflict's `why` says is billed, and refusals with a plain model.
- That only a listed conflict can be settled, and that it then leaves the list under every key, including a later one.
- Who may use each route, which meter a key stands for, that an old key stops working, and that a change of customer leaves the meter's key and allowance alone.
- That a key's last use is shown, whatever its upload's reply, and survives a crash or a power loss.
- That the rest of the server tells a meter nothing about another's records either. A scene is run with and without them, and all that the meter is sent has to match.
- That the allowance runs out, refills, and is each meter's own, whichever key it uses and among 120,000 meters.
- That an upload which saves nothing uses no allowance, and one that may have been saved does, unless a panic or a limit stopped it. Scenes have a full disk and a failing one, and generated uploads end with any error, a panic or the limit on CPU time.
- That a period closes by itself at its cutoff, and that `CUTOFF_HOURS` is read into the calendar at each start, with a missing or blank one as no value. Generated starts, jumps of the clock and confirmations are compared with a plain model.
- That while the clock is in doubt any batch gets 503 and uses no allowance, a correction or a change of customer gets 503, staff can do their other work, and the log says what to do.
- That corrections and changes of customer get 503, then 400 and then 404, whatever the unknown meter's id.
- That each batch which gets 400 or 413 is counted as malformed, within the limits above, and no other is, and an entry's time and reason.
- That an acknowledged record, correction, change of customer or refusal survives a crash, a power loss or a bad disk, that uploads which race or are cut off count once, and that corrections which race apply once.

Each change is checked as it's saved. It's refused if it would:

- Add a record under any caller but the key that the record names, or move a meter's totals by more or less than its records' standing quantities.
- Add a correction under any caller but the member of staff that it names, or mark a conflict as settled by a correction that doesn't name it.
- Alter a record as it was sent, a correction or a closed total, move a standing quantity without a correction, misplace a record or a correction, forget a resend or a refusal, change a customer without an operator or for a closed period, close a period early, close two without an operator, or lose a period's row. These are also proved, above.

The compiler checks that no route or job calls the function that sets the cutoff time, and that only `POST /periods/close` calls the one that confirms the clock.
