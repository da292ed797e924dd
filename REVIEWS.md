# Reviews

## 2027-01-08, at 23dbcb8

One bug was found, in the cause that a report gives. No wrong winner, roster or budget was found.

### Bug: a second look is blamed for a claim that going back could never have won

Take examples/three-weeks.json, add `"Wren": "K"` to its players, and `replay` it with these weeks:

```json
[
  [
    {"manager": "Ada", "player": "Quarry", "bid": 20, "drop": "Anvil"},
    {"manager": "Ada", "player": "Vetch", "bid": 10},
    {"manager": "Ben", "player": "Vetch", "bid": 10}
  ],
  [
    {"manager": "Ben", "player": "Wren", "bid": 9},
    {"manager": "Ben", "player": "Oxbow", "bid": 8, "drop": "Wren"},
    {"manager": "Ben", "player": "Nettles", "bid": 7, "drop": "Wren"},
    {"manager": "Cleo", "player": "Oxbow", "bid": 2},
    {"manager": "Ben", "player": "Yarrow", "bid": 1, "drop": "Vetch"}
  ]
]
```

**The right answer.** Ben's claim for Nettles (#4) follows from #3, his claim for Oxbow, and so the
week 1 tie changes all 6 claims. In the old league Ben has won Wren, and dropped him for Oxbow, before
the turn of the claim for Nettles. Wren is gone for good, so going back to that claim wouldn't help.
NOTES.md says that a second look is an origin only if the wins that it waited through would lift the
old module's refusal, and that otherwise the account names the difference behind that refusal. With
the tie taken away, by raising Ada's bid for Vetch to $11, no claim changes at all.

**What the program did.** It credits the tie with 5 claims, gives #4 a section of its own, "What came
of the week 2 second look at Ben's claim", and tells Ben:

    why: In week 2, Ben's bid for Nettles couldn't be met when its turn came, and the old
         module never goes back to a claim. The new processing awarded it once Ben had won
         Wren.

It's rare: a search for this pattern found it once among 9,060 second looks in drawn seasons.

### For the owner to decide

NOTES.md gives the first three as rules. Each was tried, and could hurt or mislead a manager.

- **An account can show a claim losing with enough money.** Give the example `"fee": 2`, and lower
  Ben's bid for Thistle to $87. `replay --manager Ben` says that the $87 claim lost because "you had
  only $88", and never mentions the fee.
- **A higher bid beats a manager's own ranking.** If Ada's first choice is $10 for Nettles and her
  second is $20 for Oxbow, both dropping Acre, she gets Oxbow. Nobody else wanted Nettles.
- **A waiting claim can lose its player to a far lower bid.** Cleo bids $30 for Yarrow, dropping her
  only kicker, and $5 for the kicker Vetch. Ben's $6 takes Yarrow before her second look.
- **An exception in the Python is a panic.** With one planted in a copy of the old module, the program
  printed a stack trace and exited with 101, which README.md's exit codes don't list.
- **`ties` is slow on a huge league whose bids can mostly be met.** With 100 managers, 18 weeks, 1,000
  such claims a week and budgets of $1,000, it took 56 to 99 s on a machine of uneven speed, and
  `replay` took 20 to 29 s. test/large.py has as many claims, but most of them are hopeless. With 32
  managers and 320 claims a week `ties` took 9 to 47 s, and with 12 and 120 it took 1 to 6 s.

### What was tried

- A separate model, written for this review, against the built program on 7,000 drawn seasons and 300
  invented ones, with and without fees, and with many ties, tight budgets and conditional drops. The
  changed claims, their old and new outcomes, the weekly tables and the closing budgets all matched.
  So did `ties` on 2,030 of the seasons, 452 reports of `--tie`, and `--manager` on 30 seasons. Causes
  were checked only in part: by reading, by hand, and by the search above.
- Fees, bids, budgets, seeds and `--tie` values that are malformed or at the edge of 64 bits.
- Names with accents, emoji, joiners, extra spaces and control characters. Repeated keys and claims,
  empty weeks, and files that are cut short, doubled, deeply nested, in other encodings or linked.
- The program piped into itself, a full disk, and a stray fantasy_league.py in the working folder.
- A copy of the old module that skips the fee, skips a drop or takes the lowest bid first. `replay`
  and `ties` each stopped with exit code 1.
