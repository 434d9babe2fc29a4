# Notes

## Open questions
None.

## Rules that must always hold
1. Sales that no rule classifies never count as eligible food.
2. One unusual month can't end an established shop's acceptance. If its sales repeat each year and
   keep it established, changing any one month after its first year never ends it.
3. A terminal belongs to one shop at a time.
4. Moving a terminal, or selling a shop, never carries the old shop's approval along.
5. A payment is judged by the shop that had the terminal when it was made, and by what that shop
   could accept then.
6. A payment is recorded once, and the answer that it was given is never rewritten.
7. Only administrators set the rules and issue statements. An owner sees only their own shops' sales
   and statements, and reports only their own shops' sales.
8. What a shop could accept in the past stays as it was, unless it turns out to have closed by then.
9. A change of trade and a refit never win a shop more than probation, and afterwards no review counts
   sales from the month of the change or before. Setting the trade of a shop that hasn't reported is a
   correction, and not a change.
10. Nobody can change the role or the password of another member whose role is as high as their own.
11. At a statement's `issued_at`, the shop's `payable_cents` so far, less its latest `debt_cents`, equal
    exactly what it's owed for payments up to that month's end. No payment is lost or counted twice.
12. An issued statement and its lines never change.
13. Only processors and administrators cancel payments, and only administrators record or cancel one
    that's over seven days old.
14. Cancelling a payment changes no other payment.
15. Every name that joining accepts can be given a shop, a role and a password.

## Other rules
These are the ones that neither SPEC.md nor README.md gives.

### Sales
- A line matches a rule if their categories differ only in case, in spaces at the ends, or in how an
  accent is encoded. Any other line is unclassified, and counts in the total.
- Months are those of Paris. A shop reports each one in turn, once it's over, and sends no lines for
  a month when it was shut. Its first may be up to twelve months before it was registered.
- Sending the same summary again changes nothing. Only an administrator can replace one.
- A summary or a basket has at most 1,000 lines, each of at most a billion euros, with a category of
  at most 100 bytes.

### Standing
- Until an administrator sets them, the minimum and full shares are 50% and 80% for a bakery, 30% and
  90% for a grocer, and 50% and 70% for a restaurant, with three months of probation. No category is
  eligible until one is listed.
- A shop is reviewed after each summary or correction, and when an administrator asks. New rules
  reach it then, and apply to all the months that are reviewed.
- A share is weighted by sales, and isn't rounded. No sales at all reach no share.
- Probation starts with the month that brings a shop to the minimum, and counts only months with
  sales, including past ones that it reports on joining. They needn't be in one year, so a seasonal
  shop serves it over several. An ended shop comes back through probation.
- A shop is established once it's past probation, even with less than a year of sales. A correction
  doesn't reopen a probation that has been served.
- A month is excused as unusual even if it comes every year. So an established shop that reports no
  sales at all is ended only after up to two years.
- One month may narrow acceptance from full to eligible items, for as long as it pulls the year below
  the full share.
- Acceptance lapses three months after the end of the last reported month. The shop keeps its
  `standing`, but `accepts` nothing until it catches up, and payments made in between stay declined.
- If the server's clock is set back to before a shop's last change of standing, a new standing
  replaces that one, and takes effect only when the clock has caught up.

### Changes of trade
- Whatever the day of a change and the shop's standing, the months that rule 9 leaves out don't count
  toward probation. They're reported in turn like any others, and put off the lapse.
- A refit lasts while the shop reports no sales. The month of the change is the first of its twelve,
  even if it had sales, and none of them counts toward probation. Another change starts the twelve again.
- If the clock has been set back to before the month of an earlier change, a new one counts as made in
  that month, so it brings back no month that was left out. A refit is forgotten if a clock that was set
  back has a summary of the change's month, or a later one, replace the change in the shop's history.
- Where an earlier release saved a change or a correction of trade, the shop is judged from that very
  month.

### Sales of shops, and terminals
- A sale closes the seller's shop, and opens a pending one with a new id, which has its terminals.
  The seller keeps their own records.
- A buyer takes no vouchers before their first summary, which may be for any month from the sale on.
- A sale or a closure is final. It may be dated in the past, but not before the shop was registered
  or bought. No two open shops share a SIRET.
- A serial number has up to 64 capital letters, digits and hyphens. Its first move registers it.
- A move may be dated in the past, and then holds until the next known one. One with the same time
  as another replaces it, which is how to correct a mistake. It can't be to a shop that had closed by
  then, or hadn't been bought yet. If the shop later turns out to have been sold by then, the
  terminal went to the buyer.
- A move with no date holds from now on. If the server's clock has been set back to before the
  terminal's last move, it gets 409 `clock_behind` until the clock has caught up.

### Payments
- A payment's time may be up to five minutes ahead of the server's clock, whoever sends it.
- The seven days to send or cancel a payment include their last moment, and run from its `at`, however
  late it was recorded. One that's refused as too late isn't saved, and one that an administrator records
  late is judged like any other.
- A basket is classified once, under the rules in force when the payment arrives.
- Sending a terminal's reference again gets the first decision, however old it is, whatever the basket,
  and even if it was cancelled. Another time or amount gets 409 `reference_taken`.
- A processor may send, cancel and list any terminal's payments.
- A payment is cancelled whole, whatever its verdict.
- Cancelling a reference that the terminal never recorded gets 404, and isn't remembered. So a payment
  that arrives after its own cancellation stands, until it's cancelled again.

### Statements
- A statement may be issued for any month that's over in Paris, even one before the shop opened. Months
  may be skipped, but one before the shop's latest statement gets 409 `month_out_of_turn`.
- A statement appears, whole, once all its lines are saved.
- A month that's already issued gets 200 and the same statement, even if the server's clock has been
  set back to before that month's end.
- A shop's first statement covers all earlier time, so it has only `payment` lines. In a later one, a
  payment that was taken back and is owed again is `late`. One that's cancelled before it's credited is
  on no statement.
- A line names no other shop. Lines are in order of time, serial number and reference, and texts are
  compared byte by byte.

### Accounts
- A new role applies at once, to the tokens that the member already has. Nobody changes their own role.
- A member who joined with an `@` in their name, when that was allowed, can still log in. They can't
  be given a shop, a role or a password, so they have to join again under another name.
- `ADMIN_NAME` changes nobody who's already a member, so earlier chiefs stay, and an administrator that
  it added before there were chiefs doesn't become one. Asking for the role `chief` gets 400, and anyone
  but a chief gets 403 for giving the role `admin` or taking it away.
- A change of password with a wrong old one gets 403, and changes nothing. Setting the password of a
  member with an equal or higher role gets 403, and an unknown name 404.
- A new password meets the same rules as on joining, or gets 400 `bad_password`. It has at least 8
  characters and at most 4,096 bytes, and is neither a common one nor the member's name.
