# Shops That Take Vouchers

An HTTP service that admits shops to a meal voucher network from their monthly sales, narrows or
ends their acceptance as they change, and checks each payment against the shop that had its terminal
at the time. Monthly statements say what each shop is owed. NOTES.md has the rules in detail.

A shop is judged on the share of eligible food in its last twelve months of sales:

| Standing | May take vouchers for | When |
|-|-|-|
| `pending` | Nothing | It hasn't reported yet |
| `refused` | Nothing | It has never reached its trade's minimum share |
| `probation` | Eligible items | It has the minimum, but not yet for enough months, or has just changed its trade |
| `eligible_only` | Eligible items | It's past probation, and lacks the full share |
| `full` | Everything | It's past probation, and has the full share |
| `ended` | Nothing | It was accepted, and fell below the minimum |
| `closed` | Nothing | It was closed or sold |

A change of trade puts an accepted shop on probation, and it's judged from the next month. It stays on
probation while it's shut for a refit, and the twelfth month ends it, counting the month of the change.
Until a shop has reported, setting its trade is only a correction, so it can still bring its past year.

One unusual month can't end a shop that's past probation. Below the minimum, it keeps eligible items
if it would reach it with one month taken as it was the year before, or one left out, or both. So a
real decline may take a month longer to end it.

A month with no counted summary from the year before can only be left out. So in a shop's first year,
or its first in a new trade, one month can end it: a missed high season, or an odd month when a yearly
fair already has to be left out.

## Running it

    stet build
    ADMIN_NAME=root ADMIN_PASSWORD='a long password' tmp/main

It listens on `HOST`:`PORT` (127.0.0.1:8080) and keeps its data in the folder `DATA` (data). The two
`ADMIN_` settings add a chief, if that name is new. In another shell, with GNU date:

    field() { sed -E "s/.*\"$1\":\"([^\"]*)\".*/\1/"; }
    call() { curl -s -X "$2" "127.0.0.1:8080$3" -H "Authorization: Bearer $1" --json "$4"; echo; }
    root=$(curl -s 127.0.0.1:8080/login --json '{"name":"root","password":"a long password"}' | field token)
    ann=$(curl -s 127.0.0.1:8080/join --json '{"name":"ann","password":"her own password"}' | field token)

    call $root PUT /categories/bread '{"class":"eligible"}'
    shop=$(call $root POST /shops '{"owner":"ann","name":"Au Bon Pain","siret":"73282932000074","trade":"bakery"}' | field id)
    call $root POST /terminals/T1/moves "{\"shop\":\"$shop\"}"

    # The shop goes on probation, and a payment for bread is approved.
    call $ann PUT /shops/$shop/summaries/$(date -d '35 days ago' +%Y-%m) \
      '{"lines":[{"category":"Bread","cents":900000},{"category":"Misc","cents":100000}]}'
    call $root PUT /terminals/T1/payments/lunch-1 \
      "{\"at\":\"$(date -u +%FT%T.%3NZ)\",\"cents\":450,\"lines\":[{\"category\":\"bread\",\"cents\":450}]}"

## Paying shops

Once the month is over in Paris, issue its statement for each shop, and list them for the bank. In a
new month, sign in again first.

    month=$(date -d "$(TZ=Europe/Paris date +%Y-%m-01) -1 day" +%Y-%m)
    call $root PUT /shops/$shop/statements/$month
    call $ann GET /shops/$shop/statements/$month/lines
    call $root GET /statements/$month

If the payment above was made that month, the last of those replies as follows. Transfer
`payable_cents` to the shop, once for each statement. The service doesn't record transfers.

    {"items":[{"shop":"…","name":"Au Bon Pain","siret":"73282932000074","month":"2027-03",
      "issued_at":"2027-04-01T08:00:00.000Z","payments_cents":450,"adjustments_cents":0,
      "payable_cents":450,"debt_cents":0}],"next":null}

A payment is owed if it was answered `approved`, still is, and hasn't been cancelled. It's owed to the
shop that had the terminal, by all that's known now. A statement never changes, so whatever is reported
or cancelled later goes in the next one:

| Line | For | Counts in |
|-|-|-|
| `payment` | An owed payment that's dated since the month of the shop's previous statement | `payments_cents` |
| `late` | An earlier one that doesn't stand credited | `adjustments_cents` |
| `taken_back` | A credited one that's no longer owed to the shop. Its `cents` are negative | `adjustments_cents` |

Those two amounts, less the previous statement's `debt_cents`, give `payable_cents`, or `debt_cents` if
they're negative. A debt stays with its shop. Go on issuing statements for a shop that has closed, since
a late report can still change what it's owed.

Issuing reads all the payments and lines that the shop has ever had, and only memory limits how many.
Other requests go on meanwhile, but other statements wait their turn. A statement goes by what was
saved at its `issued_at`, and whatever is reported while it's being saved goes in the next one. As
measured on four cores, with short serial numbers and references:

| For a million payments | Time | Peak memory | `STET_MEMORY` that's enough |
|-|-|-|-|
| The statement that credits them | 7 s | 320 MB | 512M |
| Each later statement | 4 s | 420 MB | 768M |

Both grow in proportion, so have the client wait that long. If memory runs out, the request gets 500
and nothing is issued. Raise `STET_MEMORY`, and send it again.

## Routes

Everyone joins as an `owner`. An `admin` can also do all that an owner or a `processor` can, for any
shop. A `chief` can do all that an `admin` can, and alone gives that role or takes it away. Only
`ADMIN_NAME` adds a chief. In data from before there were chiefs, the administrators stay `admin`, so
start the server once with a new `ADMIN_NAME`. A `?` marks what may be left out.

| Route | Who | Body or query |
|-|-|-|
| `POST /join`, `POST /login` | Anyone | `name`, `password`. The reply has a bearer `token` |
| `POST /logout` | Signed in | |
| `PUT /password` | Signed in | `old_password`, `new_password`. The reply has a new `token`, and the earlier ones stop working |
| `GET /healthz` | Anyone | |
| `PUT /members/:name/role` | Admin, for a lower role | `role`: `owner`, `processor` or, from a chief, `admin` |
| `PUT /members/:name/password` | Admin, for a lower role | `password`. That member's tokens stop working |
| `GET /categories`¹, `GET /trades` | Signed in | |
| `PUT`, `DELETE /categories/:name` | Admin | `class`: `eligible` or `ineligible` |
| `PUT /trades/:trade` | Admin | `minimum_percent`, `full_percent`, `probation_months` |
| `POST /shops` | Admin | `owner`, `name`, `siret`, `trade`: `bakery`, `grocer` or `restaurant` |
| `GET /shops`¹, `/shops/:id`, `/shops/:id/history` | Its owner | |
| `PUT /shops/:id/summaries/:month` | Its owner | `lines`, each with `category?` and `cents`. A month is written 2027-02 |
| `GET /shops/:id/summaries`¹, `/shops/:id/summaries/:month` | Its owner | |
| `POST /shops/:id/review` | Admin | |
| `PUT /shops/:id/trade` | Admin | `trade` |
| `POST /shops/:id/sale` | Admin | `owner`, `siret`, `at?` |
| `POST /shops/:id/closure` | Admin | `at?` |
| `POST /terminals/:serial/moves` | Admin | `shop`, which is null to take it back, and `at?` |
| `GET /terminals/:serial` | Admin | |
| `GET /shops/:id/terminals`, `/shops/:id/terminals/:serial/payments`¹ | Its owner | |
| `PUT /terminals/:serial/payments/:reference` | Processor | `at`, `cents`, and the basket's `lines?` |
| `DELETE /terminals/:serial/payments/:reference` | Processor | |
| `GET /terminals/:serial/payments`¹ | Processor | `since?`, `until?`, `only_revised?` |
| `PUT /shops/:id/statements/:month` | Admin | |
| `GET /shops/:id/statements`¹, `/shops/:id/statements/:month`, `/shops/:id/statements/:month/lines`¹ | Its owner | |
| `GET /statements/:month`¹ | Admin | |

¹ Sent in pages. Pass `limit`, and the last page's `next` as `from`.

Nobody checks email addresses, so joining with an `@` in the name gets 400 `bad_name`. `ADMIN_NAME` may
have one.

A member keeps 20 tokens. Another login ends the least recently used one, so a processor's terminals
shouldn't each sign in.

Whoever sets a member's password can sign in as them, until they change it. So have them change it
before they're given a higher role.

A chief can't be locked out, so one who leaves, or whose password is stolen, keeps every right. Use
that account only to appoint and remove administrators.

A payment gets 201 even if it's declined. Its `decision.verdict` is `approved`, `no_shop`,
`shop_not_accepted` or `over_eligible_amount`. If a move, a sale or a closure that's reported later
changes that decision, `revised` has the new one. A review can also revise a payment that's dated ahead
of the server's clock, if it changes what the shop accepts before that time comes.

A reference can't have a slash. A line of a basket or a summary can't be negative or have a blank
category, so net a discount against its item, and leave out a category that isn't known. Each of those
gets 400, even at a `full` shop, and nothing is recorded.

A processor has seven days (168 hours) to send a payment, and then gets 409 `too_late`. The
terminal's clock is trusted within those days. So for a week after a move or a sale, a payment that's
dated before it is still judged by the old shop. An administrator may record a payment of any age.

To cancel a payment that was keyed by mistake, `DELETE` it, and send the right amount under a new
reference. It gets 204, and leaves the terminal's list and the shop's. A processor has seven days (168
hours) from the payment's `at`, and then gets 409 `too_late`. An administrator may cancel one of any
age. Cancelling it again gets 204 at any age, and sending it again doesn't bring it back.

## What's proved

The proofs are about calls that return, and take the store's word for what it saves. Most are about
one step of a request, such as a review. It's only tested that a route accepts a valid request, gives
each step the request's own values, caller and time, and replies with what it saved.

**Reviews**

- The eligible part of a summary or a basket is exactly its lines that a rule calls eligible, and
  its total is all of its lines. Matching a line's spelling to a rule's is only tested.
- A review uses exactly the shop's own saved months, from the twelve up to its latest, and its own
  trade's thresholds. Once its trade changes, that month and earlier ones don't count, even as the
  year before.
- The standing that a review works out is the one that's saved. That a review follows each summary,
  and that its standing takes effect at once, are only tested.
- An established shop stays established if it would have the minimum with one month taken as it was
  the year before, or one left out, or both.
- A shop that a change of trade put on probation, and that has reported no sales since that month, stays
  on it through eleven months. From the twelfth it needs the minimum. Telling that a change of trade
  began its probation, and that the month of the change is the first of them, are only tested.
- Apart from those two cases, a review with months to judge accepts just the shops that have the
  minimum. It gives full acceptance only with the full share.
- If a shop's sales repeat each year and a review would keep it established, it still does when any one
  month that has a year before is changed, and in the next year, when that month is the year before.
  That's proved of one review's calculation. Following a shop through the years is only tested.
- A review establishes a shop exactly when it's on probation, has the minimum, and has had sales in
  enough months since probation began, however many years they span. Which month a probation begins
  with is only tested.
- A change of trade accepts no shop that wasn't accepted, and doesn't change when it lapses.

**Terminals and payments**

- A terminal is in at most one place at each moment. A move with no date holds from then on, unless
  it's refused, even if the clock has been set back. That a dated move holds until the next known
  one, and that a move leaves the rest of the terminal's history alone, are only tested.
- A terminal is held by the shop where it was last put, or by whoever had bought that shop by then,
  through any number of sales. After a closure with no buyer, no shop holds it.
- A payment is approved exactly when the shop that held the terminal at that moment could then
  accept everything, or could accept eligible items and the payment's eligible amount covers it.
  That this amount is the eligible part of its basket is only tested.
- Cancelling succeeds exactly when the payment was recorded and one of these holds: it's at most seven
  days old, it's already cancelled, or the caller is an administrator. It's then marked as cancelled,
  and a refusal changes no payment. That the lists leave it out is only tested.

**Statements**

- A shop is found to be owed a payment only if it was answered `approved`, would be now at that shop,
  and hasn't been cancelled. It's owed the saved amount. Finding every such payment up to the month's
  end, and no later one, is only tested.
- A statement's lines bring each payment's credit to exactly what's found to be owed for it. They're
  in order, with at most one for each payment, and have the kind that their sign and date call for.
- A statement keeps the shop's account in balance: its payable amounts so far, less its debt, equal
  what it's found to be owed.
- Those last two are proved of the calculation alone. That it's given the shop's own earlier lines,
  debt and period, and that its answer is saved unchanged, are only tested.

**Who sees what**

- The check on a shop lets in just its owner and administrators. Anyone else gets the same refusal
  whatever is saved, even if there's no such shop.
- Asking for one month's summary or statement succeeds only for the shop's owner or an administrator,
  and a summary has the lines that were saved. That the shop's other routes make the check, including
  the lists and a statement's lines, is only tested.

**Every route that writes**

- What a shop could accept in the past stays as it was, and so does its history. The exception is a
  sale or a closure that's reported late, after whose date the shop accepts nothing. "The past" is
  by the server's clock.
- A shop's latest month moves only to the next one, once that's over and its summary is saved. Only
  that month sets when its acceptance lapses. Which month a moment is in, and the date of a month's
  lapse, are only tested.
- The month that a shop is judged from moves only when its trade changes, to the month after the
  change, and never back. The shop is then not established. Setting the trade of a shop that hasn't
  reported changes nothing else about it.
- A new shop starts as `pending`. A buyer's shop is always a new one, which opens at the time of the
  sale and is judged from that month.
- No shop is removed or given another owner, and a closed one never changes.
- A payment is saved with the decision for its own terminal, time and amounts, and is never removed.
  It only changes by being cancelled, which is never undone.
- Cancelling a payment changes no other payment.
- Only an administrator records or cancels a payment that's over seven days old by the server's clock.
- An issued statement and its lines are never rewritten or removed, and no line is added later.

## What's only checked or tested

Which role may change each table is checked on every write, and so is that nobody gives a role as
high as their own. The accounts library checks on every edit of another member that their role is
lower than the caller's, and the compiler forbids its opt-out. The compiler lets only the review's
module and the shop's own call the function that sets a standing. That only processors and
administrators cancel payments is checked on every write too. A statement's lines are saved ahead of
it, and each issue checks that it has the right number, and that no other statement came between. That
lines whose statement was never issued are neither shown nor counted is tested through crashes.

- src/years.tests takes the server through years of random summaries, corrections, rule changes,
  sales, moves, payments, cancellations and statements, and compares its answers and refusals with a
  plain model's.
- Shops with random seasons report one odd month to the server, and have to stay established through
  the two years of reviews that see it. The odd month is in their second or third year. Shops with a
  yearly fair get the same test on the review's calculation, and a few examples on the server.
- Who may read what is tested by trying each route as each kind of caller. src/privacy.tests also
  changes a shop's sales or payments, and expects no reply to another owner to differ.
- Each role tries to change the role and the password of each other role. That a new password ends
  the earlier tokens, and meets the rules for joining, is tested. So is that a random name that joining
  accepts can be given a shop, a role and a password.
- Lists, races, and recovery from crashes and disk faults are tested. test/run.stet sends the built
  server its largest summaries and baskets, and 5,000 payments. test/statements.stet has it issue
  statements for 100,000 payments, which one move takes to another shop and another brings back. It
  then cancels them all.
- slow/run.sh takes a few minutes, so the gate leaves it out. It has 2,000,000 payments credited, taken
  back and credited again, while other payments go on.
