Account for Femi
----------------
5 claims of yours ended differently. At the end of the season:
  old: You have $2 left, and only here do you have Rufus Hatchery, Silas Larkspur.
  new: You have $2 left, and only here do you have Dax Bramble, Elroy Saltmarsh, Silas
       Coldwell.

#2 Week 1, choice 1: $10 for Silas Coldwell (K)
  old: Lost. Ben bid the same, and when the night began was number 1 in the priority
       order. You were number 5.
  new: Won.
  why: In week 1, Ben and Femi both bid $10 for Silas Coldwell. Ben began the night
       ahead, which is all that the old module looks at. But Ben had since won Grady
       Dunmarsh and gone to the back, so the new processing put Femi first.

#11 Week 7, choice 1: $5 for Jett Nettles (WR), dropping Fitz Wicklow
  old: Won.
  new: Lost. He was already on Gus's roster.
  why: It follows from #10 (in week 6, Gus misses Jett Hatchery and doesn't drop Jett
       Nettles). That goes back to the week 1 tie between Dev and Cleo.

#13 Week 7, choice 3: $1 for Dax Bramble (WR), dropping Fitz Wicklow
  old: Lost. When its turn came, Fitz Wicklow wasn't yours to drop.
  new: Won.
  why: It follows from #11 (in week 7, Femi misses Jett Nettles and drops Fitz Wicklow
       by another claim). That goes back to the week 1 tie between Dev and Cleo.

#17 Week 8, choice 1: $1 for Rufus Hatchery (WR), dropping Jett Nettles
  old: Won.
  new: Lost. Dev bid the same, and at that moment was number 2 in the priority order.
       You were number 4.
  why: It follows from #16 (in week 8, Dev gains Rufus Hatchery and drops Nico Yarrow).
       That goes back to the week 1 tie between Dev and Cleo.

#19 Week 12, choice 1: $5 for Silas Larkspur (RB), dropping Elroy Saltmarsh
  old: Won.
  new: Lost. When its turn came, you had only $3.
  why: It follows from #2 (in week 1, Femi gains Silas Coldwell). That goes back to the
       week 1 tie between Ben and Femi.
