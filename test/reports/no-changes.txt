Waiver night replayed
---------------------
3 managers, 2 weeks, 2 claims.
The new processing changes the result of 0 claims.

How far apart the two leagues are after each week
-------------------------------------------------
Week  Claims  Changed  Players elsewhere  Budgets off  Priority order
   1       2        0                  0            0  same
   2       0        0                  0            0  same

Account for Ada
---------------
Every claim of yours ended the same way.

Account for Ben
---------------
Every claim of yours ended the same way.

Account for Cleo
----------------
Every claim of yours ended the same way.
