# Late usage deduplication

An HTTP service that takes usage records from meters and counts each one once, however often it's resent and whichever of the meter's keys it comes under. At each billing period's cutoff it freezes that period's totals. A record that comes later becomes an adjustment in the earliest open period. NOTES.md has the rules, and the choices made where SPEC.md is silent.

## Running it

    stet build
    OPERATOR_NAME=olga OPERATOR_PASSWORD='a long password' tmp/main

| Setting | Default | |
|-|-|-|
| `OPERATOR_NAME`, `OPERATOR_PASSWORD` | | Adds an operator, the first time that the name is used |
| `CUTOFF_HOURS` | 48 | How long after a month ends (in UTC) its period closes. Lowering it can close a period at once, for good |
| `HOST`, `PORT` | 127.0.0.1, 8080 | Where it listens |
| `DATA` | data | The folder for its data |

In another shell, register a meter, send a record, rotate the key and send the record again:

    field() { python3 -c "import json, sys; print(json.load(sys.stdin)['$1'])"; }
    api() { curl -s -H "Authorization: Bearer $1" "127.0.0.1:8080$2" "${@:3}"; echo; }

    olga=$(curl -s 127.0.0.1:8080/login --json '{"name":"olga","password":"a long password"}' | field token)
    api $olga /meters --json '{"id":"m1","customer":"ann"}'
    key=$(api $olga /meters/m1/key -X POST | field key)

    usage='{"records":[{"id":"r1","at":"2026-01-15T08:00:00Z","quantity":1200}]}'
    api $key /usage --json $usage    # deferred, since January 2026 has closed
    key=$(api $olga /meters/m1/key/rotate -X POST | field key)
    api $key /usage --json $usage    # merged

    api $olga /meters/m1/records/r1  # why
    api $olga /meters/m1             # 1200 in pending adjustments

## Routes

Callers send `Authorization: Bearer` with a login's token or a meter's key. An operator may also use the billing routes.

| Who | Route | |
|-|-|-|
| A meter | `POST /usage` | Takes `{"records": [{id, at, quantity}]}`, and returns each record's outcome |
| An operator | `POST /meters` | Registers `{id, customer}` |
| | `POST /meters/:meter/key` | Issues the meter's key, which is shown only in this reply |
| | `POST /meters/:meter/key/rotate` | Replaces the key |
| | `DELETE /meters/:meter/key` | Withdraws the key |
| | `POST /staff`, `GET /staff`, `DELETE /staff/:id` | Adds billing staff with `{name, password}`, lists staff, or removes someone |
| Billing staff | `GET /periods` | Each period's cutoff, or when it closed |
| | `GET /periods/2027-02/invoice.csv` | A closed period's invoice lines: a `usage` line for each meter, and then an `adjustment` line for each late record |
| | `GET /meters` | The meters, with their customers and their keys' ids |
| | `GET /meters/:meter` | Its total in each period, and its lifetime billed usage |
| | `GET /meters/:meter/records` | Its records |
| | `GET /meters/:meter/records/:id` | Why a record was counted or deferred, and why each resend was merged |
| | `GET /conflicts` | Ids that came again with other contents, newest first |
| All staff | `POST /login`, `POST /logout`, `POST /password` | The last takes `{password, new_password}` |
| Anyone | `GET /healthz` | |

Meters, records, resends and conflicts come in pages. Pass a page's `next` as `?from=`, and `limit` for up to 1,000 at a time.

A record's `id` is the meter's own, and has to be the same in every resend. `at` is when the usage took place. `quantity` is how much was used, and not a running total, as a whole number up to 1,000,000,000. Ids of records, meters and customers have up to 64 letters, digits or `- _ . :`, and start with a letter or digit.

| Outcome | The record |
|-|-|
| `counted` | Is new, and is billed in its own period |
| `deferred` | Is new and late, and is an adjustment in the period `billed_in` |
| `merged` | Had already come, and isn't counted again |
| `conflict` | Has an id that had already come with another time or quantity. The first stands |
| `too_early` | Is dated over 24 hours ahead, and isn't stored. It can be sent again later |

## What's proved

These hold for every route and job, given that the libraries work as they say:

- A stored record is never changed or removed, and a meter has one record for each id. An id that comes again adds nothing to any total, whichever key sent it.
- The outcome that's worked out for each record in a batch agrees with what's stored. Only a record dated over 24 hours ahead is `too_early`.
- A closed period never opens again, and no meter's total for it changes.
- A record is billed in its own period if that's open, and otherwise in the earliest open one.
- A meter's usage and adjustments in each period are the sums of the stored records that belong there.
- A meter's lifetime billed usage equals its closed totals plus its pending adjustments. It also equals the sum of all its records whose own periods have closed.

## What's only tested or checked at run time

- Which month a time falls in, and when its cutoff is. The proofs take that arithmetic as given.
- Who may use each route, which meter a key stands for, and that an old key stops working.
- What's in the replies, the invoices and the explanations. Generated histories compare outcomes, balances and invoices with a plain model.
- That an acknowledged record survives a crash, a power loss or a bad disk, and that uploads which race or are cut off count once.
- Each change is also checked as it's saved, and refused if it would alter a record or a closed total, misplace a record, or move a meter's totals by more or less than its new records.
