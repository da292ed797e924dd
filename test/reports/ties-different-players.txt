What each tie changes alone
---------------------------
Listed: 1 of 2.

 Tie  Changed  Stale  Managers  First week  Players elsewhere  Budgets off
1:10        2      0         2           2                  3            2
