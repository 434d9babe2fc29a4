# Notes

## Open questions
None.

## Rules that must always hold
1. Sales that no rule classifies never count as eligible food.
2. One unusual month can't end an established shop's acceptance. If its sales repeat each year and
   keep it established, changing any one month after its first year never ends it.
3. A terminal belongs to one shop at a time.
4. Moving a terminal, or selling a shop, never carries the old shop's approval along.
5. A payment is judged by the shop that had the terminal when it was made, and by what that shop
   could accept then.
6. A payment is recorded once, and the answer that it was given is never rewritten. A processor can't
   record one that's over seven days old.
7. Only administrators set the rules, and an owner sees and reports only their own shops' sales.
8. What a shop could accept in the past stays as it was, unless it turns out to have closed by then.
9. A change of trade and a refit never win a shop more than probation. Setting the trade of a shop that
   hasn't reported is a correction, and not a change.
10. Nobody can change the role or the password of another member whose role is as high as their own.
11. When a statement is issued, the shop's `payable_cents` so far, less its latest `debt_cents`, equal
    exactly what it's owed for payments up to that month's end. No payment is lost or counted twice.
12. An issued statement and its lines never change.
13. Only administrators issue statements, and an owner sees only their own shops'.
14. Only processors and administrators cancel payments, and only administrators cancel one that's over
    seven days old.
15. Cancelling a payment changes no other payment.
16. Every name that joining accepts can be given a shop, a role and a password.
17. After a change of trade that isn't just a correction, no review counts sales from that month or
    before.

## Other rules
### Sales
- A line matches a rule if their categories differ only in case, in spaces at the ends, or in how an
  accent is encoded. Any other line is unclassified, and counts in the total.
- Months are those of Paris. A shop reports each one in turn, once it's over, and sends no lines for
  a month when it was shut. Its first may be up to twelve months before it was registered.
- Sending the same summary again changes nothing. Only an administrator can replace one.
- A summary or a basket has at most 1,000 lines, each from 0 to a billion euros, with a category of
  at most 100 bytes.

### Standing
- Until an administrator sets them, the minimum and full shares are 50% and 80% for a bakery, 30% and
  90% for a grocer, and 50% and 70% for a restaurant, with three months of probation. No category is
  eligible until one is listed.
- A shop is reviewed after each summary or correction, and when an administrator asks. New rules
  reach it then, and apply to all the months that are reviewed.
- A share is weighted by sales, and isn't rounded. No sales at all reach no share.
- Probation starts with the month that brings a shop to the minimum, and counts only months with
  sales, including past ones that it reports on joining. They needn't be in one year, so a seasonal
  shop serves it over several. An ended shop comes back through probation.
- A correction doesn't reopen a probation that has been served.
- A shop is established once it's past probation, even with less than a year of sales. Below the
  minimum, it keeps eligible items just when it would reach it with one month taken as it was the year
  before, or one left out, or both. A month with no counted summary from the year before can only be
  left out.
- That excuses a month even if it comes every year. So an established shop that reports no sales at
  all is ended only after up to two years.
- One month may narrow acceptance from full to eligible items, for as long as it pulls the year below
  the full share.
- Acceptance lapses three months after the end of the last reported month. The shop keeps its
  `standing`, but `accepts` nothing until it catches up, and payments made in between stay declined.
- If the server's clock is set back to before a shop's last change of standing, a new standing
  replaces that one, and takes effect only when the clock has caught up.
- Until a shop has reported, it's as if it had been registered or bought with its present trade. So no
  month is left out, and it can earn any standing.
- A change of trade puts an accepted shop back on probation. Whatever the day and the shop's standing,
  that month and earlier ones are left out of reviews, and don't count toward probation. They're still
  reported in turn, and still put off the lapse.
- That shop stays on probation while it reports no sales, as in a refit, and the twelfth such month
  ends it. The month of the change is the first, even if it had sales, and none of them counts toward
  its probation. Another change of trade starts the twelve again.
- A change of trade never brings back a month that an earlier one left out. If the clock has been set
  back to before the month of that one, it counts as made in that month.
- A refit is recognized by the change of trade in the shop's history. So it's forgotten if a clock
  that was set back has a summary of that month or a later one replace that entry.
- A change or a correction of trade that an earlier release saved stays as it was: the shop is judged
  from that very month.

### Sales of shops, and terminals
- Only administrators register shops and move terminals.
- A sale closes the seller's shop, and opens a pending one with a new id, which has its terminals.
  The seller keeps their own records.
- A buyer takes no vouchers before their first summary, which may be for any month from the sale on.
- A sale or a closure is final. It may be dated in the past, but not before the shop was registered
  or bought. No two open shops share a SIRET.
- A serial number has up to 64 capital letters, digits and hyphens. Its first move registers it.
- A move may be dated in the past, and then holds until the next known one. One with the same time
  as another replaces it, which is how to correct a mistake. It can't be to a shop that had closed by
  then, or hadn't been bought yet. If the shop later turns out to have been sold by then, the
  terminal went to the buyer.
- A move with no date holds from now on. If the server's clock has been set back to before the
  terminal's last move, it gets 409 `clock_behind` until the clock has caught up.

### Payments
- A payment's time is the terminal's. It may be five minutes ahead of the server's clock, or 168 hours
  behind. A processor's older one gets 409 `too_late`, and isn't saved. An administrator may record
  one of any age, and it's judged like any other.
- A basket is classified once, under the rules in force when the payment arrives.
- Sending a terminal's reference again gets the first decision, however old it is and whatever the
  basket, or 409 if the time or the amount differs.
- A processor may send, cancel and list any terminal's payments.
- A payment is cancelled whole, whatever its verdict, and for good. It's then in no list of payments.
- A processor may cancel a payment up to 168 hours after its `at`, including that very moment, however
  late it was recorded. Cancelling it again gets 204 at any age, and changes nothing.
- A cancelled payment keeps its reference, by rule 6. Sending it again gets the first decision, and
  leaves it cancelled. Another time or amount gets 409 `reference_taken`.
- Cancelling a reference that the terminal never recorded gets 404, and isn't remembered. So a payment
  that arrives after its own cancellation stands, until it's cancelled again.

### Statements
- A payment is owed if it was answered `approved`, is still `approved` by all that's known now, and
  hasn't been cancelled. It's owed to the shop that, by all that's known now, had the terminal when it
  was made. So a declined payment is never owed, and an approved one may turn out to be owed to nobody.
- A payment that's cancelled after a statement credited it stays on that statement, and the shop's
  next one takes it back. One that's cancelled before it's credited is on no statement.
- A statement may be issued for any month that's over in Paris, even one before the shop opened or
  after it closed. Months may be skipped, but one before the shop's latest statement gets 409
  `month_out_of_turn`.
- A statement goes by what was saved at its `issued_at`, which is the moment that rule 11 is about. It
  appears, whole, once all its lines are saved.
- A month that's already issued gets 200 and the same statement, even if the server's clock has been
  set back to before that month's end.
- A statement's period runs from the end of the month of the shop's previous statement to the end of
  its own. The first covers all earlier time, so it has only `payment` lines.
- An owed payment is a `payment` line if it's dated in the period. It's `late` if it's dated before,
  and the shop's statements never credited it or have since taken it back. One that stands credited
  and is no longer owed to the shop is `taken_back`, with negative cents.
- A statement's balance is its lines, less the previous statement's debt. It's payable if it's
  positive, and a debt if it's negative. A debt never passes to a buyer, or to the owner's other shops.
- A line names no other shop. Lines are in order of time, serial number and reference, and texts are
  compared byte by byte.

### Accounts
- The roles are `owner`, `processor`, `admin` and `chief`, and each can do all that those before it
  can. A new role applies at once, to the tokens that the member already has.
- A member who joined with an `@` in their name, when that was allowed, can still log in. They can't
  be given a shop, a role or a password, so they have to join again under another name.
- Only `ADMIN_NAME` adds a chief, and only under a name that's new. Administrators in data from
  before there were chiefs stay `admin`, even the one that it added.
- A chief can't be locked out. No route changes a chief's role or sets their password, and a new
  `ADMIN_NAME` leaves the earlier chiefs as they are.
- Only a chief gives the role `admin` or takes it away, and others get 403. Asking for the role
  `chief` gets 400. Nobody changes their own role.
- A member changes their own password by giving the old one. They get a new token, and all their
  earlier ones stop working. A wrong old password gets 403, and changes nothing.
- An administrator may set the password of a member with a lower role, whose tokens then stop
  working. An equal or higher role gets 403, and an unknown name 404.
- A new password meets the same rules as on joining, or gets 400 `bad_password`. It has at least 8
  characters and at most 4,096 bytes, and is neither a common one nor the member's name.
