# Notes

## Rules that must always hold
1. Sales that no rule classifies never count as eligible food.
2. One unusual month can't end an established shop's acceptance.
3. A terminal belongs to one shop at a time.
4. Moving a terminal, or selling a shop, never carries the old shop's approval along.
5. A payment is judged by the shop that had the terminal when it was made, and by what that shop
   could accept then.
6. A payment is recorded once, and the answer that it was given is never rewritten.
7. Only administrators set the rules, and an owner sees and reports only their own shops' sales.
