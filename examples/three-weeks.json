{
  "players": {
    "Abbot": "QB", "Acre": "RB", "Alder": "RB", "Anvil": "WR", "Arden": "WR", "Aspen": "TE", "Auger": "K",
    "Badger": "QB", "Bale": "RB", "Birch": "RB", "Bolt": "WR", "Brook": "WR", "Burr": "TE", "Byre": "K",
    "Cairn": "QB", "Cask": "RB", "Chalk": "RB", "Cleat": "WR", "Cobb": "WR", "Crane": "TE", "Croft": "K",
    "Nettles": "RB", "Oxbow": "RB", "Quarry": "WR", "Thistle": "WR", "Vetch": "K", "Yarrow": "TE"
  },
  "teams": [
    {"manager": "Ada", "budget": 100, "roster": ["Abbot", "Acre", "Alder", "Anvil", "Arden", "Aspen", "Auger"]},
    {"manager": "Ben", "budget": 100, "roster": ["Badger", "Bale", "Birch", "Bolt", "Brook", "Burr", "Byre"]},
    {"manager": "Cleo", "budget": 100, "roster": ["Cairn", "Cask", "Chalk", "Cleat", "Cobb", "Crane", "Croft"]}
  ],
  "weeks": [
    [
      {"manager": "Ada", "player": "Quarry", "bid": 20, "drop": "Anvil"},
      {"manager": "Ada", "player": "Nettles", "bid": 10, "drop": "Acre"},
      {"manager": "Ben", "player": "Nettles", "bid": 10, "drop": "Bale"}
    ],
    [
      {"manager": "Ada", "player": "Oxbow", "bid": 15, "drop": "Nettles"},
      {"manager": "Cleo", "player": "Oxbow", "bid": 8, "drop": "Cask"}
    ],
    [
      {"manager": "Ben", "player": "Thistle", "bid": 95, "drop": "Bolt"},
      {"manager": "Cleo", "player": "Yarrow", "bid": 6, "drop": "Croft"},
      {"manager": "Cleo", "player": "Vetch", "bid": 1}
    ]
  ]
}
