What each tie changes alone
---------------------------
Listed: 1 of 43.

Tie  Changed  Stale  Managers  First week  Players elsewhere  Budgets off
2:0        4      1         2           2                  2            0
