Account for Ben
---------------
4 claims of yours ended differently. At the end of the season:
  old: You have $3 left, and only here do you have Bale, Vetch, Yarrow.
  new: You have $51 left, and only here do you have Nettles, Oxbow.

#2 Week 1, choice 1: $10 for Nettles (RB), dropping Bale
  old: Lost. Ada bid the same, and when the night began was number 1 in the priority
       order. You were number 2.
  new: Won.
  why: In week 1, Ada and Ben both bid $10 for Nettles. Ada began the night ahead, which
       is all that the old module looks at. But Ada had since won Quarry and gone to the
       back, so the new processing put Ben first.

#3 Week 2, choice 1: $20 for Oxbow (RB), dropping Thistle
  old: Lost. When its turn came, Thistle wasn't yours to drop.
  new: Won on a second look. When its turn came, Thistle wasn't yours to drop.
  why: In week 2, Ben's bid for Oxbow couldn't be met when its turn came, and the old
       module never goes back to a claim. The new processing awarded it once Ben had won
       Thistle.

#4 Week 2, choice 3: $18 for Vetch (K), dropping Thistle
  old: Won.
  new: Lost. When its turn came, Thistle wasn't yours to drop.
  why: It follows from #3 (in week 2, Ben gains Oxbow and drops Thistle). That goes back
       to the week 2 second look at Ben's claim.

#5 Week 3, choice 1: $60 for Yarrow (TE)
  old: Won.
  new: Lost. When its turn came, you had only $51.
  why: It follows from #2 (in week 1, Ben gains Nettles and drops Bale). That goes back
       to the week 1 tie between Ada and Ben.
