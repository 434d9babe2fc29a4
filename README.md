# Shops That Take Vouchers

This is an HTTP service for the administrators of a French meal voucher program. Bakeries, grocers and
restaurants report their sales each month, and the service decides what each may take vouchers for. It
checks each payment against the shop that had the terminal at the time, and issues monthly statements
that say what each shop is owed.

This page shows how to run it and use it, and ends with what's proved and what's only tested. NOTES.md
has the rules that must always hold, and the finer points that aren't here.

## Starting the server

    stet build
    ADMIN_NAME=root ADMIN_PASSWORD='a long password' tmp/main

It prints `ready 8080`. It listens on `HOST`:`PORT` (127.0.0.1:8080), and keeps its data in the folder
`DATA` (data). The two `ADMIN_` settings add a chief, who is the highest kind of administrator, if that
name is new.

## Admitting a shop and checking a payment

Run these commands in another shell, on a server with no data yet. They need curl and GNU date. The
replies are shown after `#`, as they were on 9 January 2027, so your dates will differ. The shop's id
is shown as `…`.

First, sign in as the chief, and have Ann join as a shop's owner.

    field() { sed -E "s/.*\"$1\":\"([^\"]*)\".*/\1/"; }
    call() { curl -s -X "$2" "127.0.0.1:8080$3" -H "Authorization: Bearer $1" --json "$4"; echo; }
    root=$(curl -s 127.0.0.1:8080/login --json '{"name":"root","password":"a long password"}' | field token)
    ann=$(curl -s 127.0.0.1:8080/join --json '{"name":"ann","password":"her own password"}' | field token)

Make bread eligible, register Ann's bakery, and give it the terminal T1.

    call $root PUT /categories/bread '{"class":"eligible"}'
    # {"category":"bread","class":"eligible"}

    shop=$(call $root POST /shops '{"owner":"ann","name":"Au Bon Pain","siret":"73282932000074","trade":"bakery"}' | field id)
    call $root POST /terminals/T1/moves "{\"shop\":\"$shop\"}"
    # {"serial":"T1","shop":"…","moves":[{"at":"2027-01-09T10:59:54.352Z","shop":"…"}]}

Ann reports last month's sales. Nine tenths of them were bread, so the shop goes on probation, and may
take vouchers for eligible items.

    month=$(date -d "$(TZ=Europe/Paris date +%Y-%m-01) -1 day" +%Y-%m)
    call $ann PUT /shops/$shop/summaries/$month \
      '{"lines":[{"category":"Bread","cents":900000},{"category":"Misc","cents":100000}]}'
    # {"id":"…","name":"Au Bon Pain","siret":"73282932000074","trade":"bakery",
    #  "opened_at":"2027-01-09T10:59:54.330Z","standing":"probation","accepts":"eligible_items",
    #  "lapses_at":"2027-03-31T22:00:00.000Z","latest_month":"2026-12","closed_at":null}

A customer pays for 450 cents of bread, and the payment is approved. The payment processor would
usually send this request, but an administrator may too.

    call $root PUT /terminals/T1/payments/lunch-1 \
      "{\"at\":\"$(date -u +%FT%T.%3NZ)\",\"cents\":450,\"lines\":[{\"category\":\"bread\",\"cents\":450}]}"
    # {"reference":"lunch-1","at":"2027-01-09T10:59:54.401Z","cents":450,
    #  "decision":{"verdict":"approved","shop":"…"},"revised":null}

## Paying shops

Once a month is over in Paris, issue its statement for each shop, and list the statements for the
bank. These commands go on from the ones above, and do that for last month.

    month=$(date -d "$(TZ=Europe/Paris date +%Y-%m-01) -1 day" +%Y-%m)
    call $root PUT /shops/$shop/statements/$month
    # {"shop":"…","name":"Au Bon Pain","siret":"73282932000074","month":"2026-12",
    #  "issued_at":"2027-01-09T10:59:54.436Z","payments_cents":0,"adjustments_cents":0,
    #  "payable_cents":0,"debt_cents":0}

    call $ann GET /shops/$shop/statements/$month/lines
    # {"items":[],"next":null}

    call $root GET /statements/$month
    # {"items":[{"shop":"…","name":"Au Bon Pain","siret":"73282932000074","month":"2026-12",
    #  "issued_at":"2027-01-09T10:59:54.436Z","payments_cents":0,"adjustments_cents":0,
    #  "payable_cents":0,"debt_cents":0}],"next":null}

The amounts are 0, because the payment above was made this month, which isn't over yet. Next month,
sign both members in again with `/login`, and run the same commands. That statement will have one line,
and a `payable_cents` of 450.

Transfer `payable_cents` to the shop, once for each statement. The service doesn't record transfers.

### What a statement says

A payment is owed if it was answered `approved`, still is, and hasn't been cancelled. It's owed to the
shop that had the terminal, by all that's known now. So a declined payment is never owed, and an
approved one may turn out to be owed to nobody. A statement never changes, so whatever is reported or
cancelled later goes in the next one.

| Line | For | Counts in |
|-|-|-|
| `payment` | An owed payment that's dated after the month of the shop's previous statement, and by the end of this one's | `payments_cents` |
| `late` | An earlier one that doesn't stand credited | `adjustments_cents` |
| `taken_back` | A credited one that's no longer owed to the shop. Its `cents` are negative | `adjustments_cents` |

Those two amounts, less the previous statement's `debt_cents`, give `payable_cents`, or `debt_cents` if
they're negative. A debt stays with its shop, and never passes to a buyer or to the owner's other shops.
Go on issuing statements for a shop that has closed, since a late report can still change what it's
owed.

### Large statements

Issuing reads all the payments and lines that the shop has ever had, and only memory limits how many.
Other requests go on meanwhile, but other statements wait their turn. A statement goes by what was
saved at its `issued_at`, and whatever is reported while it's being saved goes in the next one. These
figures were measured on four cores, with short serial numbers and references.

| For a million payments | Time | Peak memory | `STET_MEMORY` that's enough |
|-|-|-|-|
| The statement that credits them | 7 s | 320 MB | 512M |
| Each later statement | 4 s | 420 MB | 768M |

Time and memory both grow in proportion, so have the client wait that long. If memory runs out, the
request gets 500 and nothing is issued. Raise `STET_MEMORY`, and send it again.

### Interrupted statements

If a statement is interrupted, as by a crash, some of its lines may be left behind. This release
ignores or replaces them, so just send the request again.

**Don't go back to an earlier release after an interrupted statement.** It would count those leftover
lines as credited, and underpay the shop.

## How a shop is judged

A review judges a shop on the share of eligible food in its last twelve months of sales, and gives it a
standing. Each trade has a minimum share and a full share. A shop that's past probation is called
established. A shop's acceptance also lapses if it stops reporting.

| Standing | May take vouchers for | When |
|-|-|-|
| `pending` | Nothing | It hasn't reported yet |
| `refused` | Nothing | It has never reached its trade's minimum share |
| `probation` | Eligible items | It has the minimum, but not yet for enough months, or has just changed its trade |
| `eligible_only` | Eligible items | It's past probation, and lacks the full share |
| `full` | Everything | It's past probation, and has the full share |
| `ended` | Nothing | It was accepted, and fell below the minimum |
| `closed` | Nothing | It was closed or sold |

### Unusual months

One unusual month can't end an established shop. Below the minimum, it keeps eligible items just when
it would reach the minimum with one month taken as it was the year before, or one left out, or both. So
a real decline may take a month longer to end it.

A month with no counted summary from the year before can only be left out. So in a shop's first year,
or its first in a new trade, one month can end it. That may be a missed high season, or an odd month
when a yearly fair already has to be left out.

### Changes of trade

A change of trade puts an accepted shop on probation, and it's judged from the next month. It stays on
probation while it's shut for a refit, and the twelfth month ends it, counting the month of the change.

Until a shop has reported, setting its trade is only a correction, as if it had been registered or
bought with that trade. So no month is left out, and a new shop can still bring its past year.

## Payments

### Verdicts

A payment gets 201 even if it's declined. Its `decision.verdict` is `approved`, `no_shop`,
`shop_not_accepted` or `over_eligible_amount`. If a move, a sale or a closure that's reported later
changes that decision, `revised` has the new one. A review can also revise a payment that's dated ahead
of the server's clock, if it changes what the shop accepts before that time comes.

### References and lines

A reference can't have a slash. A line of a basket or a summary can't be negative or have a blank
category, so net a discount against its item, and leave out a category that isn't known. Each of those
gets 400, even at a `full` shop, and nothing is recorded.

### Cancelling

To cancel a payment that was keyed by mistake, `DELETE` it, and send the right amount under a new
reference. It gets 204, and leaves the terminal's list and the shop's. Cancelling it again gets 204 at
any age, and changes nothing. Sending it again doesn't bring it back.

### The seven days

A processor has seven days (168 hours) from a payment's `at` to send it or to cancel it, and then gets
409 `too_late`. An administrator may record or cancel a payment of any age.

The terminal's clock is trusted within those days. So for a week after a move or a sale, a payment
that's dated before it is still judged by the old shop.

## Accounts

### Roles

The roles are `owner`, `processor`, `admin` and `chief`, and each can do all that those before it can.
Everyone joins as an `owner`. A `processor` sends and cancels payments. An `admin` can act for any
shop, and only a `chief` gives that role or takes it away.

### Chiefs

Only `ADMIN_NAME` adds a chief. In data from before there were chiefs, the administrators stay `admin`,
so start the server once with a new `ADMIN_NAME`.

A chief can't be locked out, since nobody else can change their role or their password. So one who
leaves, or whose password is stolen, keeps every right. Use that account only to appoint and remove
administrators.

### Names, tokens and passwords

Nobody checks email addresses, so joining with an `@` in the name gets 400 `bad_name`. `ADMIN_NAME` may
have one.

A member keeps 20 tokens. Another login ends the least recently used one, so a processor's terminals
shouldn't each sign in.

Whoever sets a member's password can sign in as them, until they change it. So have them change it
before they're given a higher role.

## Routes

A `?` marks what may be left out.

| Route | Who | Body or query |
|-|-|-|
| `POST /join`, `POST /login` | Anyone | `name`, `password`. The reply has a bearer `token` |
| `POST /logout` | Signed in | |
| `PUT /password` | Signed in | `old_password`, `new_password`. The reply has a new `token`, and the earlier ones stop working |
| `GET /healthz` | Anyone | |
| `PUT /members/:name/role` | Admin, for a lower role | `role`: `owner`, `processor` or, from a chief, `admin` |
| `PUT /members/:name/password` | Admin, for a lower role | `password`. That member's tokens stop working |
| `GET /categories`¹, `GET /trades` | Signed in | |
| `PUT`, `DELETE /categories/:name` | Admin | `class`: `eligible` or `ineligible` |
| `PUT /trades/:trade` | Admin | `minimum_percent`, `full_percent`, `probation_months` |
| `POST /shops` | Admin | `owner`, `name`, `siret`, `trade`: `bakery`, `grocer` or `restaurant` |
| `GET /shops`¹, `/shops/:id`, `/shops/:id/history` | Its owner | |
| `PUT /shops/:id/summaries/:month` | Its owner | `lines`, each with `category?` and `cents`. A month is written 2027-02 |
| `GET /shops/:id/summaries`¹, `/shops/:id/summaries/:month` | Its owner | |
| `POST /shops/:id/review` | Admin | |
| `PUT /shops/:id/trade` | Admin | `trade` |
| `POST /shops/:id/sale` | Admin | `owner`, `siret`, `at?` |
| `POST /shops/:id/closure` | Admin | `at?` |
| `POST /terminals/:serial/moves` | Admin | `shop`, which is null to take it back, and `at?` |
| `GET /terminals/:serial` | Admin | |
| `GET /shops/:id/terminals`, `/shops/:id/terminals/:serial/payments`¹ | Its owner | |
| `PUT /terminals/:serial/payments/:reference` | Processor | `at`, `cents`, and the basket's `lines?` |
| `DELETE /terminals/:serial/payments/:reference` | Processor | |
| `GET /terminals/:serial/payments`¹ | Processor | `since?`, `until?`, `only_revised?` |
| `PUT /shops/:id/statements/:month` | Admin | |
| `GET /shops/:id/statements`¹, `/shops/:id/statements/:month`, `/shops/:id/statements/:month/lines`¹ | Its owner | |
| `GET /statements/:month`¹ | Admin | |

¹ This list is sent in pages of 50 items. Pass `limit` for another size from 1 to 200, and the last
page's `next` as `from`.

## What's proved, and what's only tested

What's proved holds for every input, and what's only tested has been tried on examples or on random
inputs. To check both, run `stet prove --thorough`, and then `stet test --thorough --scripts`.

The proofs are about calls that return, and take the store's word for what it saves. Most are about
one step of a request, such as a review. For every route, it's **only tested** that it accepts a valid
request, gives each step the request's own values, caller and time, and replies with what it saved.

### Reviews

**Proved**

- The eligible part of a summary or a basket is exactly its lines that are matched to a rule that
  calls them eligible, and its total is all of its lines.
- A review uses exactly the shop's own saved months, from the twelve up to its latest, and its own
  trade's thresholds. Once its trade changes, that month and earlier ones don't count, even as the
  year before.
- The standing that a review works out is the one that's saved.
- An established shop stays established if it would have the minimum with one month taken as it was
  the year before, or one left out, or both.
- If a shop's probation is found to be for a change of trade, and it has reported no sales that count,
  it stays on probation through that probation's first eleven months. From the twelfth it needs the
  minimum.
- Apart from those two cases, a review with months to judge accepts just the shops that have the
  minimum. It gives full acceptance only with the full share.
- If a shop's sales repeat each year and one review's calculation would keep it established, it still
  does when any one month that has a year before is changed. So does the next year's, when that month
  is the year before.
- A review establishes a shop exactly when it's on probation, has the minimum, and has had sales in
  enough months since the one that its probation is dated from, however many years they span.
- A change of trade accepts no shop that wasn't accepted, and doesn't change when it lapses.

**Only tested**

- A line's spelling is matched to the right rule.
- A review follows each summary, and its standing takes effect at once.
- A probation is dated from the right month, which after a change of trade is the month of the change.
- A probation that a change of trade began is told from one that a review began.
- A shop with one odd month stays established through the years. Shops with random seasons report one
  to the server, in their second or third year, and have to stay established through the two years of
  reviews that see it. Shops with a yearly fair get the same test on the review's calculation, and a
  few examples on the server.

### Terminals and payments

**Proved**

- A terminal is in at most one place at each moment. A move with no date holds from then on, unless
  it's refused, even if the clock has been set back.
- A terminal is held by the shop where it was last put, or by whoever had bought that shop by then,
  through any number of sales. After a closure with no buyer, no shop holds it.
- A payment is approved exactly when the shop that held the terminal at that moment could then
  accept everything, or could accept eligible items and the payment's eligible amount covers it.
- Cancelling succeeds exactly when the payment was recorded and one of these holds: it's at most seven
  days old, it's already cancelled, or the caller is an administrator. It's then marked as cancelled,
  and a refusal changes no payment.

**Only tested**

- A dated move holds until the next known one, and a move leaves the rest of the terminal's history
  alone.
- A payment's eligible amount is the eligible part of its basket.
- The lists leave out a payment that was cancelled.

### Statements

**Proved**

- A shop is found to be owed a payment only if it was answered `approved`, would be now at that shop,
  and hasn't been cancelled. It's owed the saved amount.
- The calculation of a statement's lines brings each payment's credit to exactly what's found to be
  owed for it. They're in order, with at most one for each payment, and have the kind that their sign
  and date call for.
- The calculation of a statement keeps the shop's account in balance, so that its payable amounts so
  far, less its debt, equal what it's found to be owed.

**Only tested**

- Every owed payment up to the month's end is found, and no later one.
- Those calculations are given the shop's own earlier lines, debt and period, and their answer is
  saved unchanged.
- Lines whose statement was never issued are neither shown nor counted. That's tested through crashes.

### Who sees what, and accounts

**Proved**

- The check on a shop lets in just its owner and administrators. Anyone else gets the same refusal
  whatever is saved, even if there's no such shop.
- Asking for one month's summary or statement succeeds only for the shop's owner or an administrator,
  and a summary has the lines that were saved.

**Only tested**

- The shop's other routes make that check, including the lists and a statement's lines. Each route is
  tried as each kind of caller. src/privacy.tests also changes a shop's sales or payments, and expects
  no reply to another owner to differ.
- Each role can change the role and the password of just those that it should. Every pair is tried.
- A new password ends the earlier tokens, and meets the rules for joining.
- A name that joining accepts can be given a shop, a role and a password. Random names are tried.

### Every route that writes

**Proved**

- What a shop could accept in the past stays as it was, and so does its history. The exception is a
  sale or a closure that's reported late, after whose date the shop accepts nothing. "The past" is
  by the server's clock.
- A shop's latest month moves only to the next one, once that's over and its summary is saved. Only
  that month sets when its acceptance lapses.
- The month that a shop is judged from moves only when its trade changes, to the month after the
  change, and never back. The shop is then not established. Setting the trade of a shop that hasn't
  reported changes nothing else about it.
- A new shop starts as `pending`. A buyer's shop is always a new one, which opens at the time of the
  sale and is judged from that month.
- No shop is removed or given another owner, and a closed one never changes.
- A payment is saved with the decision for its own terminal, time and amounts, and is never removed.
  It only changes by being cancelled, which is never undone.
- Cancelling a payment changes no other payment.
- Only an administrator records or cancels a payment that's over seven days old by the server's clock.
- An issued statement and its lines are never rewritten or removed, and no line is added later.

**Only tested**

- A moment is placed in the right month, and a month is given the right date to lapse on.

**Checked, but not proved**

- Every write checks which role may change each table, that only processors and administrators cancel
  payments, and that nobody gives a role as high as their own.
- The accounts library checks on every edit of another member that their role is lower than the
  caller's, and the compiler forbids its opt-out.
- The compiler lets only the review's module and the shop's own call the function that sets a standing.
- A statement's lines are saved ahead of it. Each issue checks that it has the right number, and that
  no other statement came between.

### The server as a whole

**Only tested**

- src/years.tests takes the server through years of random summaries, corrections, rule changes,
  sales, moves, payments, cancellations and statements, and compares its answers and refusals with a
  plain model's.
- Other tests cover lists, races, and recovery from crashes and disk faults.
- test/run.stet sends the built server its largest summaries and baskets, and 5,000 payments.
- test/statements.stet has it issue statements for 100,000 payments, which one move takes to another
  shop and another brings back. It then cancels them all.
- slow/run.sh has 2,000,000 payments credited, taken back and credited again, while other payments go
  on. It takes a few minutes, so `stet test` leaves it out.
