What each tie changes alone
---------------------------
Listed: 4 of 49.

 Tie  Changed  Stale  Managers  First week  Players elsewhere  Budgets off
 1:0       19      9         7           1                 13            4
1:10       14      6         6           1                 11            4
 7:0       12      4         6           7                 11            3
4:10        4      1         2           4                  4            1
