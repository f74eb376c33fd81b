[
  {"change": "recolor", "from": "gold", "to": "copper"},
  {"change": "recolor", "card": "menu", "phrase": "venue", "to": "copper"}
]
