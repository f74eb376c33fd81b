[
  {"change": "reword", "phrase": "venue", "text": "Café\r\n\u3000\ufa19\u200d 葛\udb40\udd00"},
  {"change": "recolor", "from": "gold", "to": "copper"},
  {"change": "recolor", "card": "menu", "phrase": "venue", "to": "copper"},
  {"change": "recolor", "to": "red", "phrase": "rsvp"},
  {"change": "recolor", "to": "navy"},
  {"change": "recount", "card": "invitation", "ordered": 140},
  {"change": "add", "card": "thanks", "ordered": 80, "wording": {"thanks": "Thank you"},
   "lines": [{"phrase": "thanks", "ink": "navy"}],
   "layout": "notes", "copies": 4, "plate_price": 40, "sheet_price": 1.5},
  {"change": "add", "card": "table card", "ordered": 15, "wording": {"welcome": "Welcome"},
   "lines": [{"phrase": "welcome", "ink": "navy"}], "layout": "menus", "copies": 1},
  {"change": "add", "card": "backing", "ordered": 10, "layout": "notes", "copies": 6, "lines": []}
]
