# Notes

## Open questions about the spec
- **What does a claim's rank decide?** Here the highest bid always goes first, and rank orders a
  manager's own equal bids. So a second choice at $20 is tried before a first choice at $10.
  Otherwise a player could go to a lower bid while a higher one waited.
- **How does the old module differ?** The spec doesn't say. Here it sorts the night's claims once,
  and goes through them once. So it settles ties by the order at the start of the night, and never
  returns to a claim that it has refused.
- **When does a claim "end differently"?** Here, when it wins under one processing and loses under
  the other. One that loses under both has ended the same way, even if the reasons differ.

## Rules that must always hold
1. No player is on two rosters.
2. No budget goes below zero, and I pay only for the claims that I win.
3. My player is dropped only if the claim that names him succeeds.
4. The highest bid that can be met wins. Equal bids are settled by the priority order as it stands
   at that moment.
5. No award leaves me with a roster that the commissioner's checks refuse.
6. My claim gets another look after every award, and the night doesn't end while it could be met.
7. My account has every claim of mine that ended differently, and no others.
