# Waiver Night Replayed

Replays a fantasy football season's waiver claims through the commissioner's old Python module and
through a new claim processing. It shows how each changed tie spreads through the season, and gives
each manager an account of the claims that end differently.

Both take the highest bid first, send each winner to the back of the priority order, and use the old
module's roster checks. They differ in two ways:

| | Old (legacy/fantasy_league.py) | New (src/processing.stet) |
|-|-|-|
| Equal bids go by | the priority order when the night began | the order at that moment |
| A claim that can't be met at its turn | is lost | gets another look after every award |

## Running it

Building needs Python 3.11 or later and a C compiler. The program needs the rest of out/ beside it.

    stet release -o out/waivers

    out/waivers replay                           # an invented season
    out/waivers replay --seed 3 --manager Ada    # one manager's account of another
    out/waivers replay examples/three-weeks.json
    out/waivers invent --seed 3 > season.json    # to edit, and then replay

The report for the small example is in [examples/three-weeks.txt](examples/three-weeks.txt). Here is
one of its entries:

    #3 Week 2, choice 1: $15 for Oxbow (RB), dropping Nettles
      old: Won.
      new: Lost. When its turn came, Nettles wasn't yours to drop.
      why: It follows from #1 (in week 1, Ada misses Nettles and doesn't drop Acre). That
           goes back to the week 1 tie between Ada and Ben.

In the weekly table, "Changed" counts the claims that end differently, "Players elsewhere" the
players whose owner differs between the two leagues, and "Budgets off" the managers whose budget does.

A season's file looks like [examples/three-weeks.json](examples/three-weeks.json), and `-` reads it
from standard input. The teams are in priority order, each manager's claims for a week are in order
of preference, and bids are whole dollars. A roster holds at most 10 players: 2 to 4 each at RB and
WR, and 1 or 2 each at QB, TE and K.

It exits with 0 whether or not the results differ, 1 if the old module breaks a league rule, 2 for
a wrong option or season, 3 if output was lost, and 141 if its reader went away.

## What's proved

These hold for every season, under both processings:

- Each week is run on that week's bids. The first opens with the season's teams, and each other with
  the league that the same processing left the week before.
- No player is on two rosters.
- No budget goes below zero. Managers pay for their winning claims and nothing else, each night and
  over the season.
- A manager loses a player only if a winning claim of theirs named him as its drop.
- No award leaves its winner with a roster that the commissioner's checks refuse.

Under the new processing:

- Every award of a night goes to the highest bid that can be met with the rosters and budgets of
  that moment. Among equal bids it goes to the manager who is ahead at that moment, and then by that
  manager's ranking. The winner moves to the back.
- A night ends only when no claim can be met. It takes at most one round for each claim, and one
  more.

And in the report:

- A manager's account ends with one entry for each claim of theirs that ended differently, and for
  no other, or else says that there were none. What an entry says is only tested.

### Where the proofs stop

- **Nothing is proved about the Python.** Under the old processing, the rules are checked on every
  run. Each of its nights is repeated in the proved code, and its winners, its reasons for refusals
  and the teams that it holds all have to match. If not, there's no report and no invented season.
  That this check uses the old order, and finds the right reasons, is only tested.
- **The rules about roster checks, and about what can be met, assume one thing:** that whether Python
  passes a roster depends only on how many players it has at each position. They then hold whatever
  its limits are.
- **The proofs are about runs that finish.** They don't rule out a panic, a call to Python that never
  returns, or an endless search for a cause.

## What's only tested

Drawn seasons, of three managers and up to six weeks, are compared with a slow model of both
processings that has its own roster rules (src/model.tests). That covers:

- The old module's choice of winners, and the reason that either processing gives for a refusal.
- Each cause. The difference that a claim "follows from" is the latest one that took its player, or
  that moved the budget, roster, ownership or priority order toward its loss. Where a delayed win
  did that, it's the difference that held that win up. A second look is named only if the wait eased
  what stopped the claim under the old module.
- Each sentence of an account and of the overview, with its places, amounts and players, such as
  whom a manager misses or drops, and which win a second look waited for.

These are tested in other ways:

- The roster checks, for every roster with up to five players at each position, in order and shuffled.
- That the command prints every manager's account.
- Reading a season's file, and inventing one.
