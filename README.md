# Late usage deduplication

This is an HTTP service for a utility that bills its customers from meters. The meters report over flaky links, so they send some usage twice and some late. The service counts each report exactly once, and gives billing staff an invoice for each month. An invoice has quantities, and no prices.

- A **record** is one report from a meter. It has an `id` that the meter chooses, the time `at` which the usage took place, and the `quantity` that was used. A record that comes again with the same id isn't counted again, even if the meter's key has changed. One that's resent under a new id is billed twice.
- A **period** is a calendar month in UTC, and is the same for every customer. A record belongs to the period that its time is in.
- A **cutoff** is the moment at which a period closes, which is 48 hours after the month ends unless you change that. From then on the period's invoice can be downloaded, and it never changes.
- An **adjustment** is a record that first arrives after its period has closed. It's billed on a line of its own in the earliest period that's still open.

An *operator* registers meters, issues their keys and adds the *billing staff*, who download invoices and can correct records. NOTES.md has the rules that must always hold, and the finer ones that this page leaves out.

## Try it

This example bills last month, on data that it then throws away. So that you needn't wait for a cutoff, it starts the server with last month's cutoff still to come, and restarts it with that cutoff in the past. Run it in bash from the project's folder. It needs python3 and curl 7.82 or later, and port 8080 has to be free.

```bash
stet build

# Find last month, and how many hours there were from its end to the start of today.
read month hours < <(python3 -c "
from datetime import datetime, timedelta, timezone
now = datetime.now(timezone.utc)
print((now - timedelta(days=now.day)).strftime('%Y-%m'), 24 * (now.day - 1))")

data=$(mktemp -d)
start() {
  DATA=$data CUTOFF_HOURS=$1 OPERATOR_NAME=olga OPERATOR_PASSWORD='a long password' \
    tmp/main >>"$data.log" 2>&1 &
  server=$!
  curl -s -o /dev/null --retry 30 --retry-delay 1 --retry-connrefused 127.0.0.1:8080/healthz
}
stop() { kill $server; wait $server; }
field() { python3 -c "import json, sys; print(json.load(sys.stdin)['$1'])"; }
api() { curl -s -H "Authorization: Bearer $1" "127.0.0.1:8080$2" "${@:3}"; echo; }

# Start with last month open. Log in, register ann's meter and issue its key.
start $((hours + 48))
olga=$(curl -s 127.0.0.1:8080/login --json '{"name":"olga","password":"a long password"}' | field token)
api $olga /meters --json '{"id":"m1","customer":"ann"}'
key=$(api $olga /meters/m1/key -X POST | field key)

# r1 is from last month, so it's counted. r0's period closed long ago, so it's deferred.
usage='{"records":[{"id":"r1","at":"'$month'-15T08:00:00Z","quantity":1200},
                   {"id":"r0","at":"2020-01-15T08:00:00Z","quantity":50}]}'
api $key /usage --json "$usage"

# The meter sends both again under a new key, and they're merged. Staff can ask why.
key=$(api $olga /meters/m1/key/rotate -X POST | field key)
api $key /usage --json "$usage"
api $olga /meters/m1/records/r0

# Restart with last month's cutoff in the past, which closes it, and download its invoice.
stop
start $hours
api $olga /periods/$month/invoice.csv

stop
rm -r "$data" "$data.log"
```

The invoice has the usage and the adjustment, once each. In January 2027 it looks like this:

```text
period,kind,customer,meter,quantity,usage_period,record,used_at
2026-12,usage,ann,m1,1200,2026-12,,
2026-12,adjustment,ann,m1,50,2020-01,r0,2020-01-15T08:00:00.000Z
```

## Settings

In real use, you leave `tmp/main` running, and each period closes by itself at its cutoff. The server reads these from its environment.

| Setting | Default | |
|-|-|-|
| `OPERATOR_NAME`, `OPERATOR_PASSWORD` | | Adds an operator, the first time that the name is used |
| `CUTOFF_HOURS` | The saved value, or 48 for new data | How long after a month ends (in UTC) its period closes. It's saved, and a start with it missing or blank keeps it. Lowering it can close a period at once, for good |
| `HOST`, `PORT` | 127.0.0.1, 8080 | Where it listens |
| `DATA` | data | The folder for its data |

## Routes

Callers send `Authorization: Bearer` with a login's token or a meter's key. An operator may also use the billing routes.

| Who | Route | |
|-|-|-|
| A meter | `POST /usage` | Takes `{"records": [{id, at, quantity}]}`, and returns each record's outcome |
| An operator | `POST /meters` | Registers `{id, customer}` |
| | `POST /meters/:meter/customer` | Takes `{customer}`, and returns the meter's `id` and `customer` |
| | `POST /meters/:meter/key` | Issues the meter's key, which is shown only in this reply |
| | `POST /meters/:meter/key/rotate` | Replaces the key |
| | `DELETE /meters/:meter/key` | Withdraws the key |
| | `POST /staff`, `GET /staff`, `DELETE /staff/:id` | Adds billing staff with `{name, password}`, lists staff, or removes someone |
| | `POST /periods/close` | Takes `{through}` while [the clock is in doubt](#when-the-clock-is-in-doubt), and returns what `GET /periods` then does |
| Billing staff | `GET /periods` | Each period's cutoff, or when it closed, and `clock_in_doubt` |
| | `GET /periods/2027-02/invoice.csv` | A closed period's invoice lines: a `usage` line for each meter, then an `adjustment` line for each late record, and then a `correction` line for each late correction that made a difference |
| | `GET /meters` | The meters, with their customers, and each `key`'s `id`, `issued_at` and `last_used_at` |
| | `GET /meters/:meter` | Its total in each period, and its lifetime billed usage |
| | `GET /meters/:meter/records` | Its records |
| | `GET /meters/:meter/records/:id` | Why a record was counted or deferred, and why each resend was merged |
| | `POST /meters/:meter/corrections` | Takes `{reason, corrections: [{record, number, quantity, settles}]}`, and returns the `corrections` in order |
| | `GET /meters/:meter/records/:id/corrections` | A record's corrections, by number |
| | `GET /corrections` | Everyone's corrections, newest first |
| | `GET /conflicts` | Ids that came again with other contents and haven't been settled, newest first |
| | `GET /refusals` | Each meter that has had an upload refused, in order of id |
| All staff | `POST /login`, `POST /logout`, `POST /password` | The last takes `{password, new_password}` |
| Anyone | `GET /healthz` | |

Meters, records, resends, corrections, conflicts and refusals come in pages. Pass a page's `next` as `?from=`, and `limit` for up to 1,000 at a time.

## Sending records

An upload is a *batch* of at most 1,000 records, which is saved whole or not at all. One malformed record gets the whole batch a 400. Each meter has an *allowance* of 100,000 records at once, and 100,000 more each day, counting resends. Past that it gets 429.

A record's `at` has to be in the years 0 to 9999 in UTC. Its `quantity` is how much was used, and not a running total, as a whole number up to 1,000,000,000. Ids of records, meters and customers have up to 64 letters, digits or `- _ . :`, and start with a letter or digit.

The reply gives each record one of these outcomes.

| Outcome | The record |
|-|-|
| `counted` | Is new, and is billed in its own period |
| `deferred` | Is new and late, and is an adjustment in the period `billed_in` |
| `merged` | Had already come, and isn't counted again |
| `conflict` | Has an id that had already come with another time or quantity. The first stands, and this one is kept for staff. It's billed only if they [correct the record](#correcting-a-record) |
| `too_early` | Is dated over 24 hours ahead, and is only counted in `GET /refusals`. It can be sent again later |

## Finding a meter that's going unbilled

An entry in `GET /refusals` has `meter`, `customer`, `too_early_records`, `malformed_batches`, `last_at` and `last_reason`. A malformed batch is an upload under a working key that got 400, or 413 for a body of over 524,288 bytes (512 KiB). Neither uses any allowance. The counts are of every sending, repeats too. `last_at` is the server's time of the latest refusal, and `last_reason` has at most 200 characters.

These refusals aren't counted:

- A body of over 4,194,304 bytes (4 MiB), which gets 413 without being read.
- A 413 while [the clock is in doubt](#when-the-clock-is-in-doubt).
- Any other status, such as 401, 408, 415, 422, 429, 503 or 507, and a request that isn't valid HTTP, such as one with a broken `content-length` or chunk.

A 401 doesn't say which meter got it, so look for those in `GET /meters`. A key's `last_used_at` is the server's time when it was last used, whatever the reply, or null if it never was. Using an old key doesn't change it. So **if it stays null** for longer after `issued_at` than the meter goes between uploads, the meter has missed a rotation, or has gone silent.

`last_used_at` may leave out the last five minutes' use, or any since the disk filled, and otherwise survives a restart. It never goes back, so a use while the server's clock was ahead hides later ones, until the clock passes that time or the key is rotated.

## Correcting a record

Staff can correct a record whose quantity is wrong, and each correction is kept. A correction's `quantity`, from 0 to 1,000,000,000, becomes the record's *standing quantity*, so 0 voids it. The record keeps its first `quantity` and its time, and shows its `standing_quantity` and its count of `corrections`. Uploads are still compared with what was first sent.

A request has a `reason` of 1 to 200 characters that isn't blank, and 1 to 1,000 corrections, which are taken in order and saved whole or not at all. `number` is 1 for a record's first correction, 2 for its second, and so on. Any other gets 409 `wrong_number`, so a retry or a race can't apply twice. A 409, or the 404 for an unknown record, names it in `record`. No refused request counts among the meter's refusals.

Only the *difference* from the last standing quantity is billed. If the record's own period is open, it goes into that period's usage. Otherwise the correction is late, and counts among the adjustments of the earliest open period, which may then be negative. Its invoice line has the signed difference, and the record's period, id and time. Those lines are in order of meter, time, record id and number. A difference of 0 changes no total and adds no line.

To settle one of the record's listed conflicts, add `"settles": {"at": …, "quantity": …}`. That reading then leaves `GET /conflicts` for good, whichever key sends it, and has `"settled": true` among the record's resends. Naming any other reading gets 409 `no_such_conflict`.

Each resend or conflict is shown with its own `at` and `quantity`, and with its record's time and present standing quantity, as `record_at` and `standing_quantity`. The service can't know whether a conflict is the same reading or another, so staff decide. Until it's settled, its `why` warns that it may be separate usage if the times differ, and says what's now billed if the record has been corrected.

| If the conflict is | Correct the record to |
|-|-|
| The same reading, with the right quantity | The conflict's quantity. That **replaces** the record's |
| Separate usage, as when a meter was reset and started its ids again | The standing quantity **plus** the conflict's. Add it once, however many times or keys it's listed with |
| Wrong, or already in the standing quantity | The standing quantity, which dismisses it |

Adding has a limit: the added usage is billed as the first record's, under that record's time and period. So if that period has closed, it's a late correction, and it's never usage of the month in which it took place. The sum can be at most 1,000,000,000, like any quantity.

A correction is shown with `meter`, `record`, `number`, `quantity`, `difference`, `billed_in`, `reason`, `by`, `made_at` and any `settles`.

## Changing a meter's customer

`POST /meters/:meter/customer` gives the new customer whatever is still to be billed for the meter: its usage, adjustments and corrections, whenever the usage took place. Nothing is split by date, so **this isn't a way to share a month between two tenants.**

A closed period's invoice never changes, and goes on naming the customer that the meter had at its cutoff. A late record or correction for that period is still to be billed, so it goes to the new customer, even if it's a credit for usage that the old one paid for.

The meter keeps its id, key, allowance, records, resends, corrections and totals, and needn't have a key. It can be changed any number of times. Naming the customer that it already has gets 200 and changes nothing, so a retry is safe.

## When the clock is in doubt

Closing is final, and the service can't know the true time. So the clock is *in doubt* while it's at or past the cutoffs of both of the two earliest open periods, whether it jumped, the server was down that long, or `CUTOFF_HOURS` was lowered. Until that ends, no period closes by itself. An upload, a correction or a change of customer gets 503 `clock_in_doubt`, saves nothing and uses no allowance. All else that staff can do still works, `GET /periods` has `"clock_in_doubt": true`, and the log says what to do.

- If the clock is wrong, correct it, and all goes on without a restart. If `CUTOFF_HOURS` is, restart with the right value.
- If both are right, an operator sends `POST /periods/close` with `{"through": "2027-04"}`, naming the latest period whose cutoff has passed. That closes every period through it, for good. Any other period gets 409 `wrong_period`, and asking when there's no doubt gets 409 `not_in_doubt`.

This has two limits. A shorter jump can still close one period early, and such jumps add up, since each can close one more. And the clock at the very first start is trusted.

## What's proved

The proofs take it as given that the libraries work as they say, and they share these limits:

- They go by the server's clock, so [a wrong clock](#when-the-clock-is-in-doubt) can still close a period early.
- They cover what the service decides and stores. Reading a request, knowing who sent it, writing the reply or the CSV, and surviving a crash are only tested.
- They don't say that a change gets saved. The store can refuse any, as when the disk is full, the key has just been withdrawn, or it's too much work. Nothing changes then.
- The two routes that change a customer or close several periods check for an operator on every call. It's proved that nothing else does either without one.

These are proved of every route and job:

- **Nothing is lost.** A meter has one record for each id, which stays as it was sent. Its corrections never change and have no gaps, and the last one gives its standing quantity. Resends and refusals are never forgotten, and a resend is a conflict exactly when it differs from its record.
- **Everything is billed in the right period.** That's the record's own if it's open, and otherwise the earliest open one. Open periods go to the meter's present customer.
- **The totals add up.** Each is the sum of its records and corrections. A meter's lifetime billed usage equals its closed totals plus its pending adjustments, and also the standing quantities of its records from closed periods.
- **Closing is final, and never early.** A closed period stays listed, and nothing on its invoice changes. After the first start, a period closes without an operator only if it's the only one that's due. Only a restart that gives `CUTOFF_HOURS` a value moves a cutoff.

These are proved of particular requests:

- **The clock** is in doubt exactly when the section above says. An operator's request to close periods then succeeds exactly when it names the latest that's due.
- **An upload** that's well formed and within its allowance changes nothing if the clock is in doubt. Otherwise each record gets the outcome in the table above, only a new one adds to a bill, and each resend or early record is counted for staff. It undoes no correction. It doesn't change other meters' records, totals or refusals, and those make no difference to its reply, though the proof says nothing of how long the reply takes. Counting a malformed batch changes only its meter's refusals.
- **A correction** whose meter and author are known is rejected if its record is unknown or its number isn't the next, and otherwise only for what it `settles`. If the request is saved, each is stored as it was asked for, and no other meter changes, nor any record that it doesn't name.
- **A change of customer** that's well formed, and doesn't repeat an `idempotency-key`, changes nothing if the clock is in doubt or the meter is unknown. Otherwise it moves just that meter's periods whose cutoffs are still to come, and changes no quantity.
- **An invoice** whose pages are read to the end has the right line, exactly once, for each meter with a total, each adjustment above 0 and each late correction that made a difference. For the last two, that holds because **every download checks** its lines, and stops if they're wrong. It isn't proved that the check always passes, and the proof has its own copy of the route's loop.

## What's only tested or checked at run time

The tests run the whole server through races, crashes, bad disks and jumps of the clock, and compare generated histories with plain models. These are only tested:

- The routes pass what was sent to the proved code, and refuse requests in the right order. A rejected request of corrections saves nothing, and an open period's invoice is refused.
- Each route admits only the right callers. A rotated key stands for the same meter, an old one stops working, and a key's last use is shown. The rest of the server tells a meter nothing about another's records.
- The replies, explanations and lists are right. Only a listed conflict can be settled, and it then leaves the list under every key. Just the right batches are counted as malformed.
- A download finishes, has the adjustments of 0 too, and sends the lines that it read.
- The allowance is each meter's own, refills, and is given back when an upload saves nothing. A change of customer leaves it and the key alone.
- A period closes by itself at its cutoff, and `CUTOFF_HOURS` is read at each start, with a blank one as no value. While the clock is in doubt, corrections get 503, staff can do their other work, and the log says what to do.
- Whatever was acknowledged survives a crash, a power loss or a bad disk, and requests that race or are cut off count once.

Each change is also checked against the rules in src/state_rules.stet as it's saved, and is refused if it breaks one. Four of them aren't proved. Those say that a record is added only under the key that it names, that a correction is made only by the member of staff that it names, that a conflict is settled only by a correction that names it, and that a change moves a meter's totals by as much as its records' standing quantities.

The compiler checks that no route or job sets `CUTOFF_HOURS`, and that only `POST /periods/close` confirms the clock.
