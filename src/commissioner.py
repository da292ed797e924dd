"""The Python side of commissioner.stet. It only translates, and fantasy_league decides."""

import fantasy_league
from stet import Position, Refusal, Results, RosterFault, Team


def to_roster_fault(problem):
    match problem.code:
        case "ROSTER_FULL":
            return RosterFault.full
        case "TOO_FEW":
            return RosterFault.too_few(Position(problem.detail.lower()))
        case "TOO_MANY":
            return RosterFault.too_many(Position(problem.detail.lower()))
    raise ValueError(f"unknown problem: {problem.code}")


def to_refusal(problem):
    match problem.code:
        case "OWNED":
            return Refusal.owned(problem.detail)
        case "TAKEN":
            return Refusal.taken(problem.detail)
        case "DROP_MISSING":
            return Refusal.drop_missing
        case "OVER_BUDGET":
            return Refusal.over_budget(problem.detail)
    return Refusal.roster(to_roster_fault(problem))


def check_roster(positions):
    problem = fantasy_league.check_roster([position.upper() for position in positions])
    return None if problem is None else to_roster_fault(problem)


class OldLeague:
    def __init__(self, league):
        self.league = league

    @staticmethod
    def open(positions, teams, fee):
        league = fantasy_league.League({name: position.upper() for name, position in positions.items()}, fee)
        for team in teams:
            league.add_team(team.manager, team.budget, team.roster)
        return OldLeague(league)

    def teams(self):
        league = self.league
        return [Team(manager, league.budgets[manager], league.rosters[manager]) for manager in league.priority]

    def process(self, bids):
        claims = [fantasy_league.Claim(bid.manager, bid.player, bid.amount, bid.drop) for bid in bids]
        awards, problems = self.league.process_claims(claims)
        return Results(awards, [None if problem is None else to_refusal(problem) for problem in problems])
