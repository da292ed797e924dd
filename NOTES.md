# Notes

## Rules that must always hold
These hold in a turned league too, except for 4 and 6.

1. No player is on two rosters.
2. No budget goes below zero. I pay my bid and the whole fee once for each claim that I win, even at $0,
   and nothing for one that I lose. Every budget and cost that a report shows or counts takes in the fee.
   But the fee isn't part of a bid, so it changes neither the order of claims, the bids that a report
   shows nor a tie's name. A fee of 0 is the same as none, and no report mentions it.
3. My player is dropped only if the claim that names him succeeds.
4. Under the new processing, the highest bid that can be met wins. Equal bids are settled by the
   priority order as it stands at that moment.
5. No award leaves me with a roster that the commissioner's checks refuse.
6. Under the new processing, my claim gets another look after every award, and the night doesn't end
   while it could be met. While it waits, it doesn't hold its player against lower bids.
7. My account has every claim of mine that ended differently, and no others.
8. Each week opens with the league that the same processing left the week before.
9. The cause that my account gives for a claim bears on it, and its places, amounts and players are
   the true ones. My short budget is never blamed on an origin that had saved me money, or cost me
   none. A changed priority order is never blamed on something that made no difference to which of
   the two managers was ahead.
10. When I'm told that I couldn't pay, the amounts in my entry show why. It gives what I had left, and
    adds the fee only if that would have covered the bid alone.
11. A turned league runs as the old module would, except within its tie. There the next turn goes to
    the manager who is furthest ahead at that moment and has a claim of the tie left, by rank. Every
    other tie goes by that league's order when the night began, and no claim gets a second look. So
    until the tie comes up, every award is the old module's, and every difference goes back to that tie.
12. Each row of `ties` agrees with `replay --tie` for that tie, and no tie that changes a result is
    left out of the full list.

## Other rules that a user would notice

### Seasons and nights
- A season is refused if it has an unknown field, player or manager, an illegal opening roster, or a
  name that is blank or has a control character. Names have to match exactly.
- An invented season has 8 managers, 14 weeks and budgets of $100. Its managers bid on what they see in
  the old league, so a bid may name a player who is owned, or a drop who isn't theirs, in the new one.
  Such a bid loses.
- Rank orders only a manager's own equal bids. So a second choice at $20 is tried before a first choice
  at $10.
- A bid of $0 is allowed.
- A winner goes to the back even if nobody else bid, and the priority order is never reset.
- A player who was just won can be dropped by another claim that night.
- A wrong winner or a false reason from the old module counts as a broken rule, even while a season
  is being invented. So a change to its order of claims needs the same change in `legacy_turn`.

### Reports
- A claim that loses in both leagues has ended the same way, even if the reasons differ.
- The reason given for a lost claim is the one that applied when its turn first came.
- A lost claim is summed up as "misses" or "doesn't drop" only if that's so for the whole night.
  Otherwise the report says "already has" or "by another claim".
- A tie is made by the bids alone, so it counts even if none of its claims can be met.
- WEEK and AMOUNT in `--tie` are plain digits, with no sign, space or `$`. Leading zeros are allowed.
- Whether a claim is stale goes by the rosters when its night began, and not by the reason that its
  account gives. So it's stale if its drop was still to be won that night, and not if he had been
  dropped that night.

### Which cause an account names
- **Several causes.** Where several earlier differences contributed to one, the account names the
  latest, except for a short budget. Where either of two causes was enough, it names the earlier. So if
  a manager opens the night behind in the new league alone, a lost tie is put down to that, even if a
  win that night would have sent them back anyway.
- **A tie** is the cause only if two of its bids were taken in opposite orders. That pair is a fresh
  origin, even if earlier differences set the scene for it, so one tie can have several "What came of"
  sections. If an equal bid had its turn first in both leagues and was refused in one, the other
  follows from that refusal.
- **A short budget** goes by README.md's rule, in which one win is later than another if it was awarded
  later in the short league. After a second look, that may be the one with the lower number in the
  report.
- **A second look** is an origin of its own if it passes three tests, even where the win that it waited
  for came from a tie.
  1. The wins that the claim waited through would lift the old module's refusal. If not, the account
     names the difference behind that refusal.
  2. When the claim's turn came in the old league, such a win was for a player who was still free. If
     not, the account names the difference that took or dropped the player.
  3. There was enough money left there for both. If not, it goes by the rule for a short budget.
- **A changed priority order** is traced to the last amount at which either of the two managers won.
  Their last win there is named if it's a changed claim, no fallback at that amount took the place of
  their wins, and those wins were needed or enough to swap the two. Otherwise, if both won at that
  amount in both leagues, it goes back to that tie, or to whatever had swapped them before that night.
  If they didn't, the two were swapped already, and the amount before is tried. So a tie for different
  players that changes no result shows in the weekly table, but is explained only if it settles a later
  tie.
- **A delayed win** is a claim that won in both leagues, but only on a second look in the new one. If it
  changes a later claim, the account names the difference that held it up. It's never why a budget fell
  short. It's why the priority order differed only if that same difference brought about the win that
  it waited for.
