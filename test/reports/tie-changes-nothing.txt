Account for Cleo, with only tie 1:5 turned
------------------------------------------
Every claim of yours ended the same way.
