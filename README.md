# Shops That Take Vouchers

An HTTP service that admits shops to a meal voucher network from their monthly sales, narrows or
ends their acceptance as they change, and checks each payment against the shop that had its terminal
at the time. NOTES.md has the rules in detail.

A shop is judged on the share of eligible food in its last twelve months of sales:

| Standing | May take vouchers for | When |
|-|-|-|
| `pending` | Nothing | It hasn't reported yet |
| `refused` | Nothing | It has never reached its trade's minimum share |
| `probation` | Eligible items | It has the minimum, but not yet for enough months |
| `eligible_only` | Eligible items | It's past probation, and lacks the full share |
| `full` | Everything | It's past probation, and has the full share |
| `ended` | Nothing | It was accepted, and fell below the minimum |
| `closed` | Nothing | It was closed or sold |

## Running it

    stet build
    ADMIN_NAME=root ADMIN_PASSWORD='a long password' tmp/main

It listens on `HOST`:`PORT` (127.0.0.1:8080) and keeps its data in the folder `DATA` (data). The two
`ADMIN_` settings add the first administrator. In another shell, with GNU date:

    field() { sed -E "s/.*\"$1\":\"([^\"]*)\".*/\1/"; }
    call() { curl -s -X "$2" "127.0.0.1:8080$3" -H "Authorization: Bearer $1" --json "$4"; echo; }
    root=$(curl -s 127.0.0.1:8080/login --json '{"name":"root","password":"a long password"}' | field token)
    ann=$(curl -s 127.0.0.1:8080/join --json '{"name":"ann","password":"her own password"}' | field token)

    call $root PUT /categories/bread '{"class":"eligible"}'
    shop=$(call $root POST /shops '{"owner":"ann","name":"Au Bon Pain","siret":"73282932000074","trade":"bakery"}' | field id)
    call $root POST /terminals/T1/moves "{\"shop\":\"$shop\"}"

    # The shop goes on probation, and a payment for bread is approved.
    call $ann PUT /shops/$shop/summaries/$(date -d '35 days ago' +%Y-%m) \
      '{"lines":[{"category":"Bread","cents":900000},{"category":"Misc","cents":100000}]}'
    call $root PUT /terminals/T1/payments/lunch-1 \
      "{\"at\":\"$(date -u +%FT%T.%3NZ)\",\"cents\":450,\"lines\":[{\"category\":\"bread\",\"cents\":450}]}"

## Routes

Everyone joins as an `owner`. An `admin` can also do all that an owner or a `processor` can, for any
shop. A `?` marks what may be left out.

| Route | Who | Body or query |
|-|-|-|
| `POST /join`, `POST /login` | Anyone | `name`, `password`. The reply has a bearer `token` |
| `POST /logout` | Signed in | |
| `GET /healthz` | Anyone | |
| `PUT /members/:name/role` | Admin | `role`: `owner`, `processor` or `admin` |
| `GET /categories`¹, `GET /trades` | Signed in | |
| `PUT`, `DELETE /categories/:name` | Admin | `class`: `eligible` or `ineligible` |
| `PUT /trades/:trade` | Admin | `minimum_percent`, `full_percent`, `probation_months` |
| `POST /shops` | Admin | `owner`, `name`, `siret`, `trade`: `bakery`, `grocer` or `restaurant` |
| `GET /shops`¹, `/shops/:id`, `/shops/:id/history` | Its owner | |
| `PUT /shops/:id/summaries/:month` | Its owner | `lines`, each with `category?` and `cents`. A month is written 2027-02 |
| `GET /shops/:id/summaries`¹, `/shops/:id/summaries/:month` | Its owner | |
| `POST /shops/:id/review` | Admin | |
| `PUT /shops/:id/trade` | Admin | `trade` |
| `POST /shops/:id/sale` | Admin | `owner`, `siret`, `at?` |
| `POST /shops/:id/closure` | Admin | `at?` |
| `POST /terminals/:serial/moves` | Admin | `shop`, which is null to take it back, and `at?` |
| `GET /terminals/:serial` | Admin | |
| `GET /shops/:id/terminals`, `/shops/:id/terminals/:serial/payments`¹ | Its owner | |
| `PUT /terminals/:serial/payments/:reference` | Processor | `at`, `cents`, and the basket's `lines?` |
| `GET /terminals/:serial/payments`¹ | Processor | `since?`, `until?`, `only_revised?` |

¹ Sent in pages. Pass `limit`, and the last page's `next` as `from`.

A payment gets 201 even if it's declined. Its `decision.verdict` is `approved`, `no_shop`,
`shop_not_accepted` or `over_eligible_amount`. If a move, a sale or a closure that's reported later
changes that decision, `revised` has the new one.

## What's proved

- The eligible part of a summary or a basket is exactly its lines that a rule calls eligible, and
  its total is all of its lines. Matching a line's spelling to a rule's is only tested.
- A review keeps an established shop established if it would reach the minimum with any one month
  left out, or replaced by the same month of the year before. Apart from that, a review of some sales
  accepts just the shops that have the minimum. It gives full acceptance only with the full share,
  and establishes a shop only after its probation. Gathering the months to review is only tested.
- A terminal's moves give it at most one place at each moment, and recording a move changes only the
  time from then until the next known move.
- A payment is approved exactly when the shop that held the terminal at that moment could then
  accept everything, or could accept eligible items and the basket has enough of them. That shop is
  never a closed one, and is where the terminal was last put, if that was still open. Following a
  terminal through a sale, and passing the request's values to this decision, are only tested.
- Setting a shop's standing leaves what it could accept in the past alone, and a change of trade
  leaves no shop established.
- No route rewrites or removes a payment, changes a closed shop or a shop's owner, or creates a shop
  that already has a standing.

## What's only checked or tested

Which role may change each table is checked on every write. Who may read what is tested, by trying
each route as each kind of caller. So are the order of months, the date of a lapse, lists, races,
and recovery from crashes and disk faults. test/run.stet sends the built server its largest
summaries and baskets, and 5,000 payments.
