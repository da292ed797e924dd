# files: legacy/fantasy_league.py
