# Notes

## Open questions
- **Is a shop established before it has a year of sales?** Here it is, once it's past probation. But
  if it's then shut for its first high season, there's no year before to excuse that, and its usual
  low season ends it. That looks just like a shop that has changed what it sells. The alternative is
  to end no established shop until it has reported a whole year.
- **How far should a terminal's clock be trusted?** Here a payment may be dated any time ago. So a
  terminal that has been moved or sold, and whose clock is set back, is approved on its old shop's
  standing, even a year later. The alternative is a limit on how late a payment may arrive.
- **What are the program's real thresholds?** SPEC.md gives none. Until an administrator sets them,
  the minimum and full shares are 50% and 80% for a bakery, 30% and 90% for a grocer, and 50% and 70%
  for a restaurant, with three months of probation. No category is eligible until one is listed.
- **May one unusual month narrow acceptance?** SPEC.md only says that it can't end it. Here it can
  take a shop from full to eligible items only, for as long as it pulls the year below the full share.
- **Is a month unusual if it comes every year?** Here any one month may be left out. So a shop whose
  December of wine outweighs all its food keeps eligible items for good. So does one whose single
  false month earned its standing, after that's corrected. The alternative is to excuse only a month
  that differs from the year before, and to review a corrected shop's probation afresh.
- **Should a month with no sales end a probation?** Here it does if it's the first after a change of
  trade, as when a shop is shut for a refit. The alternative is to wait for a month with sales.
- **Should a buyer be accepted on the day of the sale?** Here they take no vouchers until they've
  reported a month, since anything sooner would rest on the seller's approval.
- **Must a buyer's first month be that of the sale?** Here it may be that one or any later one, just
  as a new shop chooses its first. So a buyer can leave out a bad start, by waiting longer.
- **Should owners register shops and move terminals themselves?** Here only administrators do, since
  an owner could otherwise invent a branch with good sales and move a terminal to it.
- **How is an administrator removed, or a password changed?** Here neither can be done. The
  alternative is a higher role that can demote administrators, and a route for passwords.

## Rules that must always hold
1. Sales that no rule classifies never count as eligible food.
2. One unusual month can't end an established shop's acceptance.
3. A terminal belongs to one shop at a time.
4. Moving a terminal, or selling a shop, never carries the old shop's approval along.
5. A payment is judged by the shop that had the terminal when it was made, and by what that shop
   could accept then.
6. A payment is recorded once, and the answer that it was given is never rewritten.
7. Only administrators set the rules, and an owner sees and reports only their own shops' sales.
8. What a shop could accept in the past stays as it was, unless it turns out to have closed by then.

## Other rules
### Sales
- A line matches a rule if their categories differ only in case, in spaces at the ends, or in how an
  accent is encoded. Any other line is unclassified, and counts in the total.
- Months are those of Paris. A shop reports each one in turn, once it's over, and sends no lines for
  a month when it was shut. Its first may be up to twelve months before it was registered.
- Sending the same summary again changes nothing. Only an administrator can replace one.
- A summary or a basket has at most 1,000 lines, each from 0 to a billion euros, with a category of
  at most 100 bytes.

### Standing
- A shop is reviewed after each summary or correction, and when an administrator asks. New rules
  reach it then, and apply to all the months that are reviewed.
- A share is weighted by sales, and isn't rounded. No sales at all reach no share.
- Probation starts with the month that brings a shop to the minimum, and counts only months with
  sales, including past ones that it reports on joining. They needn't be in one year, so a seasonal
  shop serves it over several. An ended shop comes back through probation.
- A shop is established once it's past probation. Below the minimum, it keeps eligible items if it
  would have the minimum with one month left out, or as that month was the year before. So one that
  reports no sales at all is ended only after up to two years.
- Acceptance lapses three months after the end of the last reported month. The shop keeps its
  `standing`, but `accepts` nothing until it catches up, and payments made in between stay declined.
- If the server's clock is set back to before a shop's last change of standing, a new standing
  replaces that one, and takes effect only when the clock has caught up.
- A change of trade puts an accepted shop back on probation. Sales before that month no longer count.

### Sales of shops, and terminals
- A sale closes the seller's shop, and opens a pending one with a new id, which has its terminals.
  The seller keeps their own records, and the buyer reports no month before that of the sale.
- A sale or a closure is final. It may be dated in the past, but not before the shop was registered
  or bought. No two open shops share a SIRET.
- A serial number has up to 64 capital letters, digits and hyphens. Its first move registers it.
- A move may be dated in the past, and then holds until the next known one. One with the same time
  as another replaces it, which is how to correct a mistake. It can't be to a shop that had closed by
  then, or hadn't been bought yet. If the shop later turns out to have been sold by then, the
  terminal went to the buyer.
- A move with no date holds from now on. If the server's clock has been set back to before the
  terminal's last move, it gets 409 `clock_behind` until the clock has caught up.

### Payments and accounts
- A payment's time is the terminal's, and is trusted. It may be any time ago, or five minutes ahead.
- A basket is classified once, under the rules in force when the payment arrives.
- Sending a terminal's reference again gets the first decision, whatever the basket, or 409 if the
  time or the amount differs.
- A processor may send and list any terminal's payments.
- An administrator can't change another administrator's role, or their own.
