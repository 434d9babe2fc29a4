# Reviews

## 2027-01-09, of commit 50e206e

Tried on the built server: strangers, repeats, cancellations that race their payment, cancelling
between pages of tied payments, odd names, references, categories and times, the largest summaries,
statements of up to 2.2 million payments, and a kill while one was being issued. Tried in scenes: late
sales, closures and changes of trade, beside payments and statements. There are two bugs. No amount
was wrong, no data was lost, and nobody saw what wasn't theirs.

### Bug 1: a member who joins with an email address can't be given a shop, a role or a password
Input: `POST /join` with `{"name":"ann@boulangerie.fr","password":"her own password"}`. It gets 200,
and she can log in. The chief then sends:

| Request | Right answer | What it got |
|-|-|-|
| `POST /shops`, with her as `owner` | 201 | 400 `owner: has no account` |
| `POST /shops/:id/sale`, with her as `owner` | 201 | 400 `owner: has no account` |
| `PUT /members/ann@boulangerie.fr/role` | 204 | 404 |
| `PUT /members/ann@boulangerie.fr/password` | 204 | 404 |

README.md says that everyone joins as an `owner`, and puts no limit on names. NOTES.md lets an
administrator set the password of any member with a lower role, and keeps 404 for an unknown name. So
either these should work, or joining should refuse the name. As it is, she's told that she has an
account, and the administrator that she has none. Writing `%40` for the `@` changes nothing, and the
name `ann.fr` works.

### Bug 2: a shop with very many payments can never be issued a statement
Input: a `full` shop whose ten terminals have 2,000,000 approved payments of 950 cents in September
2026, on an idle server. The shop was seeded as in test/statements.stet, and an administrator sent the
payments. Then `PUT /shops/:id/statements/2026-09`.

Right answer: 201, with 1,900,000,000 for `payable_cents`. NOTES.md says that a statement may be issued
for any month that's over, and README.md only that the time "grows in proportion".

What it did: after 10.2 s it got 422 `over_cpu`, "nothing was saved, so ask for less at once". So did a
retry, a retry after a restart, and the later months that were tried. There's no way to ask for less,
so the shop can't be paid.

The payments needn't be in one month. With 1,000,000, the first statement took 9.6 s, and the next, for
a month with none, took 3.7 s. At that rate, which wasn't run to the end, a shop's statements stop for
good by about 2.7 million payments in its lifetime, or 750 a day for ten years. A slower machine would
get there sooner.

### For the owner to decide
Each of these follows README.md or NOTES.md, and each was seen.

1. **Should a shop be paid for what was approved before its sale was reported?** A payment of 1,000
   cents is approved on 10 March and credited. In April, the shop is reported sold on 5 March. The
   seller now has a debt of 1,000, and the buyer, who was `pending`, gets nothing. The customer has
   paid, and no shop is owed it. A sale is final, so a mistyped date can't be put right.
2. **Should a terminal's fast clock cost a shop a payment?** One is approved at 12:00, with an `at` of
   12:04. At 12:02, a review narrows the shop to eligible items. The payment is revised to
   `over_eligible_amount`, and never paid. README.md names only moves, sales and closures as causes of
   a revision.
3. **Should the old trade's sales in the month of a change end a shop?** An established grocer with a
   share of 35% becomes a bakery on 30 March. Its summary for March, which is a grocer's, is held to a
   bakery's 50%, and it's `ended`. A refit that starts then gets no protection.
4. **Should missing its first high season end an established shop?** With shares of 55% for three
   months and 45% for four, it's shut in August, and is `ended` by a September of 45%. With a good
   August it stays. SPEC.md says that one unusual month can't do that.
5. **How is a closed shop's debt collected?** It's credited 9,500 cents on 1 April, and the processor
   then cancels that payment of 31 March. The debt shows only if someone issues another statement, and
   the shop has no later payments to take it from.
6. **Should a cancellation that overtakes its payment be remembered?** It gets 404, and the payment is
   then approved and stands, although the customer has had the money back.
7. **Should a cancelled payment that's sent again say so?** It gets 200 and `approved`, with no sign
   that it won't be paid.
8. **Should a processor still be able to date a payment before a move?** Five days after T1 left a
   shop, a payment dated six days back is judged by that shop. Only the terminal's word is needed.
9. **Should a payment be refused for its reference, or for a basket that doesn't matter?** A reference
   with a slash, such as `2027/001`, gets 400 `odd_path`, which no page mentions. A basket with a
   discount line or a blank category gets 400, even at a `full` shop. None of them is recorded.
10. **Is a chief who can't be locked out acceptable?** README.md warns of it. An administrator's
    request to change a chief's role gets 403, and no route removes one.

## 2027-01-09, a second review, of commit 96c8a39

Tried on the built server: upgrades from three earlier releases and going back, data files that were cut
short, changed, missing or linked, two servers on one folder, a kill among payments, small memory
limits, statements beside 700 callers who were paying, cursors from other lists, reused idempotency
keys, odd JSON, queries and months, racing moves, registrations and sales, a chain of 300 sales, and
administrators' slips. Tried in scenes: years of seasons, and a clock that's wrong and then put right.

There's no new bug. No amount was wrong, every damaged folder was refused, and nobody saw what wasn't
theirs. The code hasn't changed, so both bugs above still stand.

Bug 2 has a second limit, which comes sooner on a small server. A first statement for 500,000 payments
gets 507 `over_memory` with `STET_MEMORY=512M`, and works with 1G. One for 100,000 gets it with 128M.
The server stays up. README.md doesn't mention memory.

### For the owner to decide
Each of these was seen, and breaks no detailed rule in NOTES.md. The numbers go on from the list above.

11. **Should a yearly event use up a shop's one unusual month?** From March 2027, a bakery sells 600
    cents of bread and 400 of wine a month, but 3,400 of wine at each October's fair. Its year is at
    48%, and it stays `eligible_only` through December 2029. If June 2029 alone is like an October, it's
    `ended` by that month. It's also `ended` if the fair of 2029 is just held in September instead.
    NOTES.md's definition of "unusual" allows both. But SPEC.md says that one unusual month can't end a
    shop, and README.md's only exception is a first high season. This is the nearest thing to a bug.
12. **Should putting a rule right put its shops right?** A bakery has been `full` since its third month.
    An administrator deletes the category `bread` by mistake, and the shop's next summary ends it. With
    the category back, a review gives only `probation`. Likewise, three months of bread that are
    reported before `bread` is listed give `probation` once it is, and `full` in the other order.
13. **Should a mistaken change of trade be reversible?** A `full` bakery that's made a grocer, and a
    bakery again at once, is on `probation`, and its sales so far no longer count. A new shop whose
    trade is corrected before its first summary gets 409 `month_out_of_turn` for last month, so it
    can't bring its past year, and takes no vouchers until this month is over.
14. **Should a spell with a wrong clock stop a shop for a year?** In March 2027, the server's clock
    reads March 2028. A `full` shop sends a summary and is issued the statement for 2028-02, and the
    clock is put right. Its statement for 2027-03 then gets 409 `month_out_of_turn`. It reports on time,
    but on 1 May its payments get `shop_not_accepted`, while it shows `full` with a `lapses_at` in July.
    No route undoes either.
15. **Should one basket pay for several payments?** At a shop on probation, two payments of 500 cents,
    with the same terminal, time and basket of 500 of bread and 500 of wine, are both approved.
16. **Should a payment have a ceiling, and may a processor own a shop?** A processor who owns a `full`
    shop sends it one payment of a billion euros, and it's `approved`. Three summaries of one cent each
    are enough to become `full`.
17. **Should a promotion require a new password?** Eve, an administrator, sets Bo's password and signs
    in as him. The chief promotes Bo and demotes Eve, and her token for Bo has an administrator's
    rights. README.md warns of it, but nothing in the reply to the promotion does.
18. **Should a processor be limited to 20 tokens?** A 21st login ends the least recently used one, which
    then gets 401. Neither README.md nor NOTES.md says so, and it matters if each terminal signs in.
