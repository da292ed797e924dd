# Reviews

## 2027-01-08, at 23dbcb8

One bug was found, in the cause that a report gives. No wrong winner, roster or budget was found.

### Bug: a second look is blamed for a claim that going back could never have won

Take examples/three-weeks.json, add `"Wren": "K"` to its players, and `replay` it with these weeks:

```json
[
  [
    {"manager": "Ada", "player": "Quarry", "bid": 20, "drop": "Anvil"},
    {"manager": "Ada", "player": "Vetch", "bid": 10},
    {"manager": "Ben", "player": "Vetch", "bid": 10}
  ],
  [
    {"manager": "Ben", "player": "Wren", "bid": 9},
    {"manager": "Ben", "player": "Oxbow", "bid": 8, "drop": "Wren"},
    {"manager": "Ben", "player": "Nettles", "bid": 7, "drop": "Wren"},
    {"manager": "Cleo", "player": "Oxbow", "bid": 2},
    {"manager": "Ben", "player": "Yarrow", "bid": 1, "drop": "Vetch"}
  ]
]
```

**The right answer.** Ben's claim for Nettles (#4) follows from #3, his claim for Oxbow, and so the
week 1 tie changes all 6 claims. In the old league Ben has won Wren, and dropped him for Oxbow, before
the turn of the claim for Nettles. Wren is gone for good, so going back to that claim wouldn't help.
NOTES.md says that a second look is an origin only if the wins that it waited through would lift the
old module's refusal, and that otherwise the account names the difference behind that refusal. With
the tie taken away, by raising Ada's bid for Vetch to $11, no claim changes at all.

**What the program did.** It credits the tie with 5 claims, gives #4 a section of its own, "What came
of the week 2 second look at Ben's claim", and tells Ben:

    why: In week 2, Ben's bid for Nettles couldn't be met when its turn came, and the old
         module never goes back to a claim. The new processing awarded it once Ben had won
         Wren.

It's rare: a search for this pattern found it once among 9,060 second looks in drawn seasons.

### For the owner to decide

NOTES.md gives the first three as rules. Each was tried, and could hurt or mislead a manager.

- **An account can show a claim losing with enough money.** Give the example `"fee": 2`, and lower
  Ben's bid for Thistle to $87. `replay --manager Ben` says that the $87 claim lost because "you had
  only $88", and never mentions the fee.
- **A higher bid beats a manager's own ranking.** If Ada's first choice is $10 for Nettles and her
  second is $20 for Oxbow, both dropping Acre, she gets Oxbow. Nobody else wanted Nettles.
- **A waiting claim can lose its player to a far lower bid.** Cleo bids $30 for Yarrow, dropping her
  only kicker, and $5 for the kicker Vetch. Ben's $6 takes Yarrow before her second look.
- **An exception in the Python is a panic.** With one planted in a copy of the old module, the program
  printed a stack trace and exited with 101, which README.md's exit codes don't list.
- **`ties` is slow on a huge league whose bids can mostly be met.** With 100 managers, 18 weeks, 1,000
  such claims a week and budgets of $1,000, it took 56 to 99 s on a machine of uneven speed, and
  `replay` took 20 to 29 s. test/large.py has as many claims, but most of them are hopeless. With 32
  managers and 320 claims a week `ties` took 9 to 47 s, and with 12 and 120 it took 1 to 6 s.

### What was tried

- A separate model, written for this review, against the built program on 7,000 drawn seasons and 300
  invented ones, with and without fees, and with many ties, tight budgets and conditional drops. The
  changed claims, their old and new outcomes, the weekly tables and the closing budgets all matched.
  So did `ties` on 2,030 of the seasons, 452 reports of `--tie`, and `--manager` on 30 seasons. Causes
  were checked only in part: by reading, by hand, and by the search above.
- Fees, bids, budgets, seeds and `--tie` values that are malformed or at the edge of 64 bits.
- Names with accents, emoji, joiners, extra spaces and control characters. Repeated keys and claims,
  empty weeks, and files that are cut short, doubled, deeply nested, in other encodings or linked.
- The program piped into itself, a full disk, and a stray fantasy_league.py in the working folder.
- A copy of the old module that skips the fee, skips a drop or takes the lowest bid first. `replay`
  and `ties` each stopped with exit code 1.

## 2027-01-08, at 5a099b7

The code is as it was for the review above, so its bug is still open. That review checked causes only
in part, and this one looked mostly at them. It found two more bugs, both in the cause given for a
changed priority order, and no wrong winner, roster or budget. Both break rule 9 of NOTES.md, that
the cause given for a claim bears on it.

### Bug 1: a claim that a fallback replaced is blamed for the priority order

`replay` examples/three-weeks.json with its first week, and these as its second and third:

```json
[
  {"manager": "Cleo", "player": "Thistle", "bid": 9},
  {"manager": "Cleo", "player": "Yarrow", "bid": 5},
  {"manager": "Ada", "player": "Oxbow", "bid": 5, "drop": "Nettles"},
  {"manager": "Ada", "player": "Oxbow", "bid": 5, "drop": "Acre"}
],
[
  {"manager": "Ada", "player": "Vetch", "bid": 1},
  {"manager": "Cleo", "player": "Vetch", "bid": 1}
]
```

**The right answer.** The two claims for Vetch go back to the week 2 tie between Cleo and Ada, and
the week 1 tie changes 4 claims, for 2 managers. Ada wins Oxbow for $5 in both leagues, and which of
her claims does it makes no difference to her place. She ends the night ahead of Cleo only because the
$5 tie was turned. This isn't a case where either cause was enough, or where both were needed:

- `ties` gives `1:10` 4 changed claims, and `2:5` the 2 for Vetch.
- With the week 1 tie taken away (Ada bids $11 for Nettles), Vetch still changes hands.
- With the week 2 tie taken away (Cleo bids $6 for Yarrow), he doesn't.

**What the program did.** It credits the week 1 tie with "6 claims, for 3 managers", never mentions
the week 2 tie, and tells Cleo and Ada:

    why: The priority order differed because of #3 (in week 2, Ada gets Oxbow by another
         claim and doesn't drop Nettles). That goes back to the week 1 tie between Ada and
         Ben.

Invented seasons have it too, at least 4 of the first 3,000. `replay --seed 940` traces every change
to tie `1:5`, Femi's loss of Rufus Vetch (#9) among them. But `--tie 1:5` doesn't change that claim,
and `--tie 5:10` does.

### Bug 2: a second look that changed nobody's place is blamed for the priority order

Add `"Wren": "K"` to the example's players, and `replay` it with these weeks:

```json
[
  [
    {"manager": "Ada", "player": "Quarry", "bid": 20, "drop": "Anvil"},
    {"manager": "Ada", "player": "Vetch", "bid": 10},
    {"manager": "Ben", "player": "Vetch", "bid": 10},
    {"manager": "Cleo", "player": "Thistle", "bid": 1}
  ],
  [
    {"manager": "Ada", "player": "Yarrow", "bid": 5, "drop": "Auger"},
    {"manager": "Ada", "player": "Wren", "bid": 5},
    {"manager": "Cleo", "player": "Oxbow", "bid": 5}
  ],
  [
    {"manager": "Ada", "player": "Nettles", "bid": 1},
    {"manager": "Cleo", "player": "Nettles", "bid": 1}
  ]
]
```

**The right answer.** The two claims for Nettles go back to the week 2 tie between Ada and Cleo, and
the week 1 tie changes 2 claims. Missing Vetch makes Ada's claim for Yarrow wait for Wren, but that
only swaps her own two wins. Either way, the turned $5 tie puts Cleo's win between them, and leaves
Ada last. With the week 1 tie taken away (Ada bids $11 for Vetch), Nettles still changes hands. With
the week 2 tie taken away (Cleo bids $4 for Oxbow), he doesn't.

**What the program did.** It credits the week 1 tie with "4 claims, for 3 managers", never mentions
the week 2 tie, and tells Ada and Cleo:

    why: The priority order differed because of #1 (in week 1, Ada misses Vetch). That
         goes back to the week 1 tie between Ada and Ben.

The slow model in src/causes.tests picks causes by the same rules as the program, so it can't show
either bug.

### For the owner to decide

- **A short budget can be blamed on a tie that saved the manager money.** NOTES.md has the account
  name the latest difference that contributed, however small. In README.md's `replay --seed 1`, Femi's
  $5 claim (#19) loses with "only $3", and is put down to a $1 win (#13) from tie `1:0`. Without that
  $1 it would still lose, and the differences from `1:0` had saved Femi $5 by then. The money went on a
  $10 win (#2) from tie `1:10`, and of the two ties, only that one changes the claim when turned alone.
  In 44 of 3,000 invented seasons, a short budget is traced to an origin that's neither needed nor
  enough to change the claim, while another in the same report is both.
- **Two ties can get the same name.** `replay --seed 276` has two sections called "What came of the
  week 4 tie between Esme and Ada", one for $10 and one for $5. An account's "That goes back to"
  doesn't say which.

### What was tried

- A model, written for this review, that switches each tie and each second look on or off alone. On
  3,000 invented seasons it asked whether the origin named for each claim was needed, or enough, to
  change it. Only a sample of those that were neither was read, and most were like the cases that
  NOTES.md allows.
- The same model on 3,000 crowded seasons, with 2 to 6 managers, up to 16 weeks, fees and chains of
  drops. All 34,629 changed claims matched, as did the ties that `ties` lists and their counts of
  changed claims. So did 2,621 reports of `--tie`, each of which went back to its own tie alone.
- Long seasons, with 12 managers and 2,000 players. With 120 nights and 4,800 claims, `replay` took
  0.3 s and `ties` 5 s. With 600 nights and 9,000 claims they took 0.6 s and 51 s.
- The released program: moved to a path with a space and an accent, run through a link, with no
  environment, with a misleading PYTHONPATH and PYTHONHOME, and 16 times at once.
- Closed standard input and output, a folder as the season, repeated options, managers named like
  options, leagues of no teams and of one, and a claim that drops its own player.
