What each tie changes alone
---------------------------
Listed: 0 of 3.
