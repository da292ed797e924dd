Account for Ada
---------------
1 claim of yours ended differently. At the end of the season:
  old: You have $85 left, and only here do you have Nettles.
  new: You have $60 left, and only here do you have Oxbow.

#1 Week 1, choice 1: $20 for Oxbow (RB), dropping Nettles
  old: Lost. When its turn came, Nettles wasn't yours to drop.
  new: Won on a second look. When its turn came, Nettles wasn't yours to drop.
  why: In week 1, Ada's bid for Oxbow couldn't be met when its turn came, and the old
       module never goes back to a claim. The new processing awarded it once Ada had won
       Nettles.
