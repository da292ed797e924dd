"""The commissioner's league module: rosters, budgets, the priority order and waiver night.

This is the older code that the command shadows. It stands alone, and knows nothing of Stet.
"""

from collections import namedtuple

ROSTER_SIZE = 10

# The fewest and the most players that a roster may have at each position.
POSITION_LIMITS = {"QB": (1, 2), "RB": (2, 4), "WR": (2, 4), "TE": (1, 2), "K": (1, 2)}

# drop is None if the manager keeps everyone.
Claim = namedtuple("Claim", "manager player bid drop")

# detail is the position, owner, winning claim's index or remaining budget that the code is about.
Problem = namedtuple("Problem", "code detail")


def check_roster(positions):
    """Returns the Problem with a roster whose players have these positions, or None if it's legal."""
    if len(positions) > ROSTER_SIZE:
        return Problem("ROSTER_FULL", None)
    for position, (fewest, most) in POSITION_LIMITS.items():
        count = positions.count(position)
        if count < fewest:
            return Problem("TOO_FEW", position)
        if count > most:
            return Problem("TOO_MANY", position)
    return None


class League:
    def __init__(self, positions, fee=0):
        """positions maps every player's name to his position. A winning claim costs its bid and the fee."""
        self.positions = dict(positions)
        self.fee = fee
        self.rosters = {}
        self.budgets = {}
        self.priority = []

    def add_team(self, manager, budget, roster):
        """Adds a team at the back of the priority order."""
        self.rosters[manager] = list(roster)
        self.budgets[manager] = budget
        self.priority.append(manager)

    def process_claims(self, claims):
        """Runs one waiver night. Each manager's claims are listed in order of preference.

        Returns the indexes of the winning claims, in the order that they were awarded, and for
        each claim its Problem, or None if it won.
        """
        owners = {player: manager for manager, roster in self.rosters.items() for player in roster}
        places = {manager: place for place, manager in enumerate(self.priority)}

        # The queue is sorted once. Winners rotate to the back of self.priority as the night goes
        # on, but that has no effect on a tie until next week.
        queue = sorted(range(len(claims)), key=lambda i: (-claims[i].bid, places[claims[i].manager], i))

        winners = {}
        problems = [None] * len(claims)
        for index in queue:
            claim = claims[index]
            problems[index] = self._check_claim(claim, owners, winners)
            if problems[index] is None:
                self._award(claim)
                winners[claim.player] = index
        return list(winners.values()), problems

    def _check_claim(self, claim, owners_at_start, winners):
        roster = self.rosters[claim.manager]
        if claim.player in owners_at_start:
            return Problem("OWNED", owners_at_start[claim.player])
        if claim.player in winners:
            return Problem("TAKEN", winners[claim.player])
        if claim.drop is not None and claim.drop not in roster:
            return Problem("DROP_MISSING", None)
        if claim.bid + self.fee > self.budgets[claim.manager]:
            return Problem("OVER_BUDGET", self.budgets[claim.manager])
        after = [player for player in roster if player != claim.drop] + [claim.player]
        return check_roster([self.positions[player] for player in after])

    def _award(self, claim):
        if claim.drop is not None:
            self.rosters[claim.manager].remove(claim.drop)
        self.rosters[claim.manager].append(claim.player)
        self.budgets[claim.manager] -= claim.bid + self.fee
        self.priority.remove(claim.manager)
        self.priority.append(claim.manager)
