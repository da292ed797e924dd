# Notes

## Open questions about the spec
- How much should a second look be blamed where a second cause was needed too? It isn't blamed if, at
  the claim's turn, the old league had already lost the players or the money that the claim needed.
  It still is if the win that it waited for fails there for another reason, such as a tie later that
  night or a missing drop, or if the roster checks would then have refused the claim.

## Rules that must always hold
These hold in a turned league too, except for 4 and 6.

1. No player is on two rosters.
2. No budget goes below zero. I pay my bid and the whole fee once for each claim that I win, and
   nothing for one that I lose.
3. My player is dropped only if the claim that names him succeeds.
4. Under the new processing, the highest bid that can be met wins. Equal bids are settled by the
   priority order as it stands at that moment.
5. No award leaves me with a roster that the commissioner's checks refuse.
6. Under the new processing, my claim gets another look after every award, and the night doesn't end
   while it could be met.
7. My account has every claim of mine that ended differently, and no others.
8. Each week opens with the league that the same processing left the week before.
9. The cause that my account gives for a claim bears on it, and its places, amounts and players are
   the true ones.
10. A turned league runs as the old module would, except within its tie. There the next turn goes to
    the manager who is furthest ahead at that moment and has a claim of the tie left, by rank. Every
    other tie goes by that league's order when the night began, and no claim gets a second look.
11. Until the turned tie comes up, every award is the old module's, and every difference in the
    report goes back to that tie.
12. Each row of `ties` agrees with `replay --tie` for that tie, and no tie that changes a result is
    left out of the full list.
13. The fee isn't part of a bid. It changes neither the order of claims, the bids that a report shows
    nor a tie's name. Every budget that a report shows or counts is after fees.
14. A season with a fee of 0 gets the same answers as one with no fee, and neither mentions a fee.
15. My short budget is never blamed on an origin that had saved me money, or cost me none.
16. A changed priority order is never blamed on something that made no difference to which of the two
    managers was ahead.
17. When I'm told that I couldn't pay, the amounts in my entry show why.

## Other rules that a user would notice
- The highest bid always goes first, and rank orders only a manager's own equal bids. So a second
  choice at $20 is tried before a first choice at $10.
- A claim "ends differently" when it wins in one league and loses in the other. One that loses in
  both has ended the same way, even if the reasons differ.
- Both processings get the same bids. Invented managers bid on what they see in the old league, so a
  bid may name a player who is owned, or a drop who isn't theirs, in the new one. Such a bid loses.
- A player who is dropped can't be claimed until the next week. One who was just won can be dropped
  by another claim that night.
- A bid of $0 is allowed. The winner pays the whole bid and the fee, and goes to the back even if
  nobody else bid.
- A claim can't be met unless the budget covers both its bid and the fee. Its account gives what was
  left, and adds the fee only if that would have covered the bid alone: "you had only $88, which doesn't
  cover the bid and the $2 fee".
- With a fee, a $0 win costs money, so it can be named as the reason that a budget fell short.
- A fee is written as a bid is, so `2.0`, `"2"` and `null` are refused.
- The priority order carries over from week to week, and is never reset.
- A claim that is waiting for a second look doesn't hold its player against lower bids.
- The reason given for a lost claim is the one that applied when its turn first came.
- Where several earlier differences contributed to one, the account names the latest, except for a
  short budget. A tie that the new rule turned round that night counts as a fresh origin, even if
  earlier differences set the scene for it.
- In README.md's rule for a short budget, one win is later than another if it was awarded later in the
  short league. After a second look, that may be the one with the lower number in the report.
- Where either of two causes was enough, the account names the earlier. If a manager opens the night
  behind in the new league alone, a lost tie is put down to that, even if a win that night would have
  sent them back anyway.
- A second look is an origin only if the wins that the claim waited through would lift the old
  module's refusal. Otherwise the account names the difference behind that refusal.
- When the claim's turn came in the old league, such a win also has to have been for a player who was
  still free, with enough money left for both. Otherwise the account names the difference that took or
  dropped the player, or goes by the rule for a short budget.
- A second look that passes both tests is an origin of its own, even if the win that it waited for
  came from a tie.
- A tie is given as the cause only if the two bids were taken in opposite orders. If an equal bid
  had its turn first under both and was refused under one, the other follows from that refusal.
- A claim that won under both, but only on a second look under the new, can change a later claim.
  The account then names the difference that held it up. It's never why a budget fell short. It's why
  the priority order differed only if that same difference brought about the win that it waited for.
- A changed priority order is traced to the last amount at which either of the two managers won. Their
  last win there is named if it's a changed claim, no fallback at that amount took the place of their
  wins, and those wins were needed or enough to swap the two. Otherwise, if both won at that amount in
  both leagues, it goes back to that tie, or to whatever had swapped them before that night. If they
  didn't, the two were swapped already, and the amount before is tried.
- Two equal bids for different players can change the priority order without changing any result.
  That shows in the weekly table, and is explained only if it later settles a tie.
- A season is refused if it has an unknown field, player or manager, an illegal opening roster, or a
  name that is blank or has a control character. Names have to match exactly.
- A wrong winner or a false reason from the old module counts as a broken rule, even while a season
  is being invented. So a change to its order of claims needs the same change in `legacy_turn`.
- A lost claim is summed up as "misses" or "doesn't drop" only if that's so for the whole night.
  Otherwise the report says "already has" or "by another claim".
- An invented season has 8 managers, 14 weeks and budgets of $100.
- A tie is made by the bids alone, so it counts even if none of its claims can be met.
- WEEK and AMOUNT in `--tie` are plain digits, with no sign, space or `$`. Leading zeros are allowed.
- An origin is a pair of bids that changed places. So one turned tie can have several "What came of"
  sections, each for two of its claims.
- Whether a claim is stale goes by the rosters when its night began, and not by the reason that its
  account gives. So it's stale if its drop was still to be won that night, and not if he had been
  dropped that night.
