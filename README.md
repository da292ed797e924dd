# Waiver Night Replayed

Replays a fantasy football season's waiver claims through the commissioner's old Python module and
through a new claim processing. It shows how each changed tie spreads through the season, and gives
each manager an account of the claims that win under one and lose under the other. It can also turn one tie alone, and rank
the ties by what each changes.

Both take the highest bid first, send each winner to the back of the priority order, and use the old
module's roster checks. They differ in two ways:

| | Old (legacy/fantasy_league.py) | New (src/processing.stet) |
|-|-|-|
| Equal bids go by | the priority order when the night began | the order at that moment |
| A claim that can't be met at its turn | is lost | gets another look after every award |

## Running it

Building needs Python 3.11 or later and a C compiler. The program needs the rest of out/ beside it.

    stet release -o out/waivers

    out/waivers replay                           # an invented season
    out/waivers replay --seed 3 --manager Ada    # one manager's account of another
    out/waivers replay examples/three-weeks.json
    out/waivers ties --seed 1                    # what each tie changes alone
    out/waivers replay --seed 1 --tie 4:10       # the report for one of them
    out/waivers invent --seed 3 > season.json    # to edit, and then replay

The report for the small example is in [examples/three-weeks.txt](examples/three-weeks.txt). Here is
one of its entries:

    #3 Week 2, choice 1: $15 for Oxbow (RB), dropping Nettles
      old: Won.
      new: Lost. When its turn came, Nettles wasn't yours to drop.
      why: It follows from #1 (in week 1, Ada misses Nettles and doesn't drop Acre). That
           goes back to the week 1 tie between Ada and Ben.

In the weekly table, "Changed" counts the claims that end differently, "Players elsewhere" the
players whose owner differs between the two leagues, and "Budgets off" the managers whose budget does.

A season's file looks like [examples/three-weeks.json](examples/three-weeks.json), and `-` reads it
from standard input. The teams are in priority order, each manager's claims for a week are in order
of preference, and bids are whole dollars. A roster holds at most 10 players: 2 to 4 each at RB and
WR, and 1 or 2 each at QB, TE and K.

A season may have a `"fee"` beside its players, teams and weeks. It's whole dollars, 0 or more, and is
0 if left out. Each winning claim then costs its bid and the fee, in the old, the new and any turned
league, and a claim can't be met unless the budget covers both. Reports show bids as they were made,
and budgets after fees. [examples/three-weeks-fee.txt](examples/three-weeks-fee.txt) is the example's
report with `"fee": 2`. Invented seasons have no fee.

It exits with 0 whether or not the results differ, 1 if the old module breaks a league rule, 2 for
a wrong option, season or tie, 3 if output was lost, and 141 if its reader went away.

## Why a budget fell short

Many differences can add up to a short budget, and an account names one. It takes the manager's changed
claims that had been paid for when the claim's turn came. For each *origin*, the tie or second look that
heads a "What came of" section, it adds up what they cost in the league where the budget fell short,
less what they cost in the other, fees included. The claim follows from the costliest origin's latest
win that took money in the short league. If origins cost the same, it takes the one whose win is later.

So the origin that's named had always cost the manager money. But no rule is always right here, and this
one only adds up. It doesn't replay the season without that origin, so the claim might have fallen short
anyway, and a cheaper origin might have been enough. `ties` shows what each tie changes alone.

## Turning one tie

A tie is all of a week's claims at one amount, if at least two managers made them, whichever players
they name. `2:10` is the week 2 tie at $10. Its *turned league* runs the season as the old module
would, except that this one tie goes by the priority order at that moment.

`replay --tie WEEK:AMOUNT` prints the usual report, in which "new" means the turned league, as in
[examples/three-weeks-turned.txt](examples/three-weeks-turned.txt). `ties` takes a season as `replay`
does, turns each tie alone, and lists those that change a claim's result:

    Listed: 4 of 49.

     Tie  Changed  Stale  Managers  First week  Players elsewhere  Budgets off
     1:0       19      9         7           1                 13            4
    1:10       14      6         6           1                 11            4
     7:0       12      4         6           7                 11            3
    4:10        4      1         2           4                  4            1

"Stale" counts the changed claims that lose in the turned league and, when their night began there,
named an owned player or a drop who wasn't theirs. Managers would rarely have made those bids.
"Managers" counts those with a changed claim, "First week" is that of the first one, and the last two
columns are for the season's end. The most changed claims come first, then the earlier week, then the
higher amount. `--manager NAME` keeps the ties that change a claim of that manager's, with the whole
league's figures.

## Known limits

- **The cause that's named needn't be the only one.** In particular, a second look is still blamed if
  the win that it waited for fails in the old league for another reason, such as a tie later that night
  or a missing drop, or if the roster checks would then have refused the claim.
- **Two origins can share a title.** `replay --seed 276` has two sections called "What came of the week 4
  tie between Esme and Ada", one for $10 and one for $5, and an account doesn't say which it means.
- **`ties` can take a minute or more for 100 managers,** since it replays the season once for each tie.

## What's proved

These hold for every season, in the old league, the new one and every turned one. In the old league,
that's because the Python's answers are checked on every run.

- Each week is run on that week's bids. A league starts with the season's teams, and opens each later
  week as it ended the one before.
- No player is on two rosters.
- No budget goes below zero. Each winning claim costs its bid and the season's fee, once, and managers
  pay for nothing else.
- A manager loses a player only if a winning claim of theirs named him as its drop.
- No award leaves its winner with a roster that the commissioner's checks refuse.

Under the new processing:

- Every award goes to the highest bid that can be met at that moment. Among equal bids it goes to the
  manager who is ahead at that moment, and then by that manager's ranking. The winner moves to the back.
- A night ends only when no claim can be met.

A claim *can be met* if nobody has owned its player at any time that night, its drop is the manager's,
the budget covers the bid and the fee, and the checks pass the roster that it would leave. So a player
who is dropped can't be claimed until the next week.

In a turned league:

- Every award before the tie is the old module's, in the same order. Who wins from the tie on is only
  tested.

In the reports:

- The claims picked for a manager's account are just those of theirs that win in one league and lose in
  the other, each once. That holds with `--tie` too.
- `ties` finds all of a season's ties, and nothing else.
- When `ties` replays a season with a tie turned, it makes a row just if a claim ends differently, and
  the row's managers are just those with such a claim. Its other figures, and which ties it can skip
  without a replay, are only tested.
- The rows are sorted in the order given above. Without `--manager`, sorting loses none.

### Where the proofs stop

- **Reading a season and writing a report are only tested.** That includes every reason and cause that
  a report gives, the budgets and players that it prints, and that it prints nothing extra.
- **Nothing is proved about the Python.** Each of its nights is repeated in the proved code, and its
  winners, its reasons for refusals and the teams that it holds all have to match. If not, there's no
  report and no invented season. That this check uses the old order, and finds the right reasons, is
  only tested.
- **Python's roster checks are trusted.** The proofs assume that whether a roster passes depends only
  on how many players it has at each position. They hold whatever the limits are, so that the limits
  are the ones given above is only tested.
- **The proofs are about runs that finish.** The new processing can't go on awarding for ever. But
  they don't rule out a crash, a call to Python that never returns, or an endless search for a cause.

## What's only tested

Drawn seasons, of three managers and up to seven weeks, are compared with a slow model of both
processings that has its own roster rules (src/model.tests). So are their turned leagues. Many of the
seasons have a fee. That covers:

- The old module's choice of winners, and the reason that either processing gives for a refusal.
- Each cause. The difference that a claim "follows from" is the latest one that took its player, or
  that moved the roster or ownership toward its loss. Where a delayed win did that, it's the difference
  that held that win up. A short budget goes by the rule above, and a changed priority order and a
  second look by those in NOTES.md.
- Each sentence of an account and of the overview, with its places, amounts and players, such as
  whom a manager misses or drops, and which win a second look waited for.
- A turned league's winners and reasons from its tie on, and that every difference goes back to that
  tie.
- Every figure of `ties`, that each row agrees with `replay --tie`, and that no tie is left out.
  `ties` skips the later weeks of a tie that changes neither its night's winners nor the league.

That model picks causes by the program's own rules, so src/blame.tests checks drawn seasons without them:

- The origin that's blamed for a short budget had cost the manager money.
- An entry that says that a manager couldn't pay has the amounts that show why.
- The claim or tie that's blamed for a changed priority order changed which of the two managers was
  ahead. That's judged by their wins at its amount, and not by replaying the season without it.
- Where a second look is blamed, the old league still had a free player who would have mended the
  refusal, and the money for both claims.

These are tested in other ways:

- The roster checks, for every roster with up to five players at each position, in order and shuffled.
- That the command prints every manager's account.
- Reading a season's file, with its fee, and inventing one.
