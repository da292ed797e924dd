What each tie changes alone
---------------------------
Listed: 1 of 1.

 Tie  Changed  Stale  Managers  First week  Players elsewhere  Budgets off
1:10        5      1         3           1                  7            3
