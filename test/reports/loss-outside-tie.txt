Account for Ben, with only tie 1:10 turned
------------------------------------------
2 claims of yours ended differently. At the end of the season:
  old: You have $88 left, and only here do you have Bale, Vetch.
  new: You have $85 left, and only here do you have Byre, Nettles.

#2 Week 1, choice 1: $10 for Nettles (RB), dropping Bale
  old: Lost. Ada bid the same, and when the night began was number 1 in the priority
       order. You were number 2.
  new: Won.
  why: In week 1, Ada and Ben both bid $10 for Nettles. Ada began the night ahead, which
       is all that the old module looks at. But Ada had since won Quarry and gone to the
       back, so the new processing put Ben first.

#4 Week 3, choice 1: $7 for Vetch (K), dropping Byre
  old: Won.
  new: Lost. Ada bid the same, and when the night began was number 2 in the priority
       order. You were number 3.
  why: The priority order differed because of #3 (in week 2, Ada misses Oxbow and
       doesn't drop Nettles). That goes back to the week 1 tie between Ada and Ben.
