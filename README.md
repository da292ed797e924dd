# Waiver Night Replayed

This command shows a fantasy football league what new rules for handing out players would have done to
a season. It replays the season twice, through the old Python module of the league's commissioner and
through a new claim processing. Then it tells each manager which of their claims won in one league and
lost in the other, and why.

## How a waiver night works

Each manager has a roster of players and a budget. Once a week, on waiver night, the managers compete
for the players whom nobody owns.

- A **waiver claim** is a manager's sealed bid for one of those players. A manager can make several,
  and ranks them. Claims take their turns from the highest bid down, and each winner pays their bid.
- A **drop** is a player whom a claim names, and whom the manager gives up only if that claim wins.
- The **priority order** is a list of the managers that settles equal bids, in favor of the one who is
  further ahead. Each winner goes to the back of it.
- A claim **can be met** if nobody has owned its player at any time that night, any drop is the
  manager's, the budget covers the bid and any fee, and the commissioner's checks pass the roster that it
  would leave. So a player who is dropped can't be claimed until the next week.
- A **second look** is another try, later that night, at a claim that couldn't be met at its turn. For
  example, a claim that drops a manager's only kicker can be met once they've won another kicker.

The two processings use the same roster checks, and differ in two ways:

| | Old (legacy/fantasy_league.py) | New (src/processing.stet) |
|-|-|-|
| Equal bids go by | the priority order when the night began | the order at that moment |
| A claim that can't be met at its turn | is lost | gets a second look after every award |

## Replaying a season

Building needs Stet, Python 3.11 or later and a C compiler. From this folder, these commands build the
program, and print one manager's account of a small example season:

    stet release -o out/waivers
    out/waivers replay examples/three-weeks.json --manager Ada

The second command prints this:

    Account for Ada
    ---------------
    2 claims of yours ended differently. At the end of the season:
      old: You have $55 left, and only here do you have Oxbow.
      new: You have $80 left, and only here do you have Acre.

    #1 Week 1, choice 2: $10 for Nettles (RB), dropping Acre
      old: Won.
      new: Lost. Ben bid the same, and at that moment was number 1 in the priority order.
           You were number 3.
      why: In week 1, Ada and Ben both bid $10 for Nettles. Ada began the night ahead, which
           is all that the old module looks at. But Ada had since won Quarry and gone to the
           back, so the new processing put Ben first.

    #3 Week 2, choice 1: $15 for Oxbow (RB), dropping Nettles
      old: Won.
      new: Lost. When its turn came, Nettles wasn't yours to drop.
      why: It follows from #1 (in week 1, Ada misses Nettles and doesn't drop Acre). That
           goes back to the week 1 tie between Ada and Ben.

Without `--manager`, it prints the whole report, as in
[examples/three-weeks.txt](examples/three-weeks.txt). That has a weekly table, a "What came of" section
for each *origin*, and every manager's account. An origin is the tie or second look that a run of changed
claims goes back to. In the table, "Changed" counts the claims that end differently, "Players elsewhere"
the players whose owner differs between the two leagues, and "Budgets off" the managers whose budget does.

The program can also invent a season, and show what one tie changes alone:

    out/waivers replay                           # an invented season
    out/waivers replay --seed 3 --manager Ada    # one manager's account of another
    out/waivers invent --seed 3 > season.json    # to edit, and then replay
    out/waivers ties --seed 1                    # what each tie changes alone
    out/waivers replay --seed 1 --tie 4:10       # the report for one of them

If you move the program, keep the rest of out/ beside it. It exits with one of these codes:

| Code | Meaning |
|-|-|
| 0 | It printed its answer, whether or not the two leagues differ. |
| 1 | The old module broke a league rule. |
| 2 | An option, the season or the tie is wrong. |
| 3 | Some of the output was lost. |
| 101 | It crashed. If the Python raised an exception, this comes with a stack trace. |
| 141 | The reader of its output went away. |

## Writing a season

A season's file looks like [examples/three-weeks.json](examples/three-weeks.json), and `-` reads it
from standard input. The teams are in priority order, each manager's claims for a week are in order
of preference, and bids are whole dollars. A roster holds at most 10 players: 2 to 4 each at RB and
WR, and 1 or 2 each at QB, TE and K.

A season may have a `"fee"` beside its players, teams and weeks. It's whole dollars, 0 or more, and is
0 if left out. Each winning claim then costs its bid and the fee, in the old, the new and any turned
league, and a claim can't be met unless the budget covers both. Reports show bids as they were made,
and budgets after fees. [examples/three-weeks-fee.txt](examples/three-weeks-fee.txt) is the example's
report with `"fee": 2`. A fee is written as a bid is, so `2.0`, `"2"` and `null` are refused. Invented
seasons have no fee.

## Turning one tie

A tie is all of a week's claims at one amount, if at least two managers made them, whichever players
they name. `2:10` is the week 2 tie at $10. Its *turned league* runs the season as the old module
would, except that this one tie goes by the priority order at that moment.

`replay --tie WEEK:AMOUNT` prints the usual report, in which "new" means the turned league, as in
[examples/three-weeks-turned.txt](examples/three-weeks-turned.txt). `ties` takes a season as `replay`
does, turns each tie alone, and lists those that change a claim's result. The table of `ties --seed 1` is:

    Listed: 4 of 49.

     Tie  Changed  Stale  Managers  First week  Players elsewhere  Budgets off
     1:0       19      9         7           1                 13            4
    1:10       14      6         6           1                 11            4
     7:0       12      4         6           7                 11            3
    4:10        4      1         2           4                  4            1

"Stale" counts the changed claims that lose in the turned league and, when their night began there,
named an owned player or a drop who wasn't theirs. Managers would rarely have made those bids.
"Managers" counts those with a changed claim, "First week" is that of the first one, and the last two
columns are for the season's end. The most changed claims come first, then the earlier week, then the
higher amount. `--manager NAME` keeps the ties that change a claim of that manager's, with the whole
league's figures.

## Why a budget fell short

Many differences can add up to a short budget, and an account names one. It takes the manager's changed
claims that had been paid for when the claim's turn came. For each origin, it adds up what they cost in
the league where the budget fell short, less what they cost in the other, fees included. The claim
follows from the costliest origin's latest win that took money in the short league. If origins cost the
same, it takes the one whose win is later.

So the origin that's named had always cost the manager money. But no rule is always right here, and this
one only adds up. It doesn't replay the season without that origin, so the claim might have fallen short
anyway, and a cheaper origin might have been enough. `ties` shows what each tie changes alone.

## Known limits

- **The cause that's named needn't be the only one.** In particular, a second look is still blamed if
  the win that it waited for fails in the old league for another reason, such as a tie later that night
  or a missing drop, or if the roster checks would then have refused the claim.
- **Two origins can share a title.** `replay --seed 276` has two sections called "What came of the week 4
  tie between Esme and Ada", one for $10 and one for $5, and an account doesn't say which it means.
- **`ties` can take a minute or more for 100 managers,** since it may replay the season for each tie.

## What's proved

These hold for every season, in the old league, the new one and every turned one. In the old league,
that's because the Python's answers are checked on every run.

- Each week is run on that week's bids. A league starts with the season's teams, and opens each later
  week as it ended the one before.
- No player is on two rosters.
- No budget goes below zero. Each winning claim costs its bid and the season's fee, once, and managers
  pay for nothing else.
- A manager loses a player only if a winning claim of theirs named him as its drop.
- No award leaves its winner with a roster that the commissioner's checks refuse.

These hold under the new processing:

- Every award goes to the highest bid that can be met at that moment. Among equal bids it goes to the
  manager who is ahead at that moment, and then by that manager's ranking. The winner moves to the back.
- A night ends only when no claim can be met.

This holds in a turned league:

- Every award before the tie is the old module's, in the same order. Who wins from the tie on is only
  tested.

These hold for the reports:

- The claims picked for a manager's account are just those of theirs that win in one league and lose in
  the other, each once. That holds with `--tie` too.
- `ties` finds all of a season's ties, and nothing else.
- When `ties` replays a season with a tie turned, it makes a row just if a claim ends differently, and
  the row's managers are just those with such a claim. Its other figures, and which ties it can skip
  without a replay, are only tested.
- The rows are sorted in the order that "Turning one tie" gives. Without `--manager`, sorting loses none.

### Where the proofs stop

- **Reading a season and writing a report are only tested.** That includes every reason and cause that
  a report gives, the budgets and players that it prints, and that it prints nothing extra.
- **Nothing is proved about the Python.** Each of its nights is repeated in the proved code, and its
  winners, its reasons for refusals and the teams that it holds all have to match. If not, there's no
  report and no invented season. That this check uses the old order, and finds the right reasons, is
  only tested.
- **Python's roster checks are trusted.** The proofs assume that whether a roster passes depends only
  on how many players it has at each position. They hold whatever the limits are, so that the limits
  are the ones given above is only tested.
- **The proofs are about runs that finish.** The new processing can't go on awarding for ever. But
  they don't rule out a crash, a call to Python that never returns, or an endless search for a cause.

## What's only tested

The tests draw seasons of three managers and up to seven weeks, many of them with a fee. They compare
each, and its turned leagues, with a slow model that has its own roster rules (src/model.tests).

- The old module picks the model's winners, and both processings give its reason for each refusal.
- Each cause is the one that the model picks. The difference that a claim "follows from" is the latest
  one that took its player, or that moved the roster or ownership toward its loss. A short budget goes by
  the rule above, and NOTES.md has the rules for a changed priority order, a second look and a delayed win.
- Each sentence of an account and of the overview has the true places, amounts and players, such as
  whom a manager misses or drops, and which win a second look waited for.
- A turned league has the model's winners and reasons from its tie on, and every difference goes back to
  that tie.
- Every figure of `ties` is the model's, each row agrees with `replay --tie`, and no tie is left out.
  `ties` skips the later weeks of a tie that changes neither its night's winners nor the league.

That model picks causes by the program's own rules, so src/blame.tests checks drawn seasons without them:

- The origin that's blamed for a short budget had cost the manager money.
- An entry that says that a manager couldn't pay has the amounts that show why.
- The claim or tie that's blamed for a changed priority order changed which of the two managers was
  ahead. That's judged by their wins at its amount, and not by replaying the season without it.
- Where a second look is blamed, the old league still had a free player who would have mended the
  refusal, and the money for both claims.

Other tests try the roster checks on every roster with up to five players at each position, in order and
shuffled. They also read and invent seasons, and check that the command prints every manager's account.
