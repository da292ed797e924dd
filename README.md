# Waiver Night Replayed

Replays a fantasy football season's waiver claims through the commissioner's old Python module and
through a new claim processing. It shows how each changed tie spreads through the season, and gives
each manager an account of the claims that end differently.

Both take the highest bid first, send each winner to the back of the priority order, and use the old
module's roster checks. They differ in two ways:

| | Old (legacy/fantasy_league.py) | New (src/processing.stet) |
|-|-|-|
| Equal bids go by | the priority order when the night began | the order at that moment |
| A claim that can't be met at its turn | is lost | gets another look after every award |

## Running it

Building needs Python 3.11 or later and a C compiler. The program needs the rest of out/ beside it.

    stet release -o out/waivers

    out/waivers replay                           # an invented season
    out/waivers replay --seed 3 --manager Ada    # one manager's account of another
    out/waivers replay examples/three-weeks.json
    out/waivers invent --seed 3 > season.json    # to edit, and then replay

The report for the small example is in [examples/three-weeks.txt](examples/three-weeks.txt). Here is
one of its entries:

    #3 Week 2, choice 1: $15 for Oxbow (RB), dropping Nettles
      old: Won.
      new: Lost. When its turn came, Nettles wasn't yours to drop.
      why: It follows from #1 (in week 1, Ada misses Nettles and doesn't drop Acre). That
           goes back to the week 1 tie between Ada and Ben.

In the weekly table, "Changed" counts the claims that end differently, "Players elsewhere" the
players whose owner differs between the two leagues, and "Budgets off" the managers whose budget does.

A season's file looks like [examples/three-weeks.json](examples/three-weeks.json), and `-` reads it
from standard input. The teams are in priority order, each manager's claims for a week are in order
of preference, and bids are whole dollars. A roster holds at most 10 players: 2 to 4 each at RB and
WR, and 1 or 2 each at QB, TE and K.

It exits with 0 whether or not the results differ, 1 if the old module breaks a league rule, 2 for
a wrong option or season, and 3 if output was lost.

## What's proved

- No player is on two rosters.
- No budget goes below zero. Each night, managers pay for their winning claims and nothing else.
- During a night, a manager loses a player only if a winning claim of theirs named him as its drop.
- Each award of the new processing goes to the highest bid that can be met then. Among equal bids it
  goes to the manager who is ahead at that moment, and then by that manager's ranking. The winner
  moves to the back, and the night ends only when no claim can be met. Here "can be met" takes the
  roster checks' answers as given. Asking Python the right question, and again after an award, is
  only tested.

Nothing is proved about the Python. The first three rules are checked for it on every run: each of
its awards is repeated in the proved code, and has to lead to the teams that Python holds.

## What's only tested

- The roster checks, the old module's choice of winners, and carrying each league into the next week.
- The new processing as a whole, against a slow model that has its own roster rules.
- The accounts. Picking out a week's changed claims is proved, but listing each under the right
  manager, tracing its cause and wording it are only tested.
- Reading a season's file, and inventing one.
