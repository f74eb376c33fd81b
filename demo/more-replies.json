[
  {"change": "reword", "phrase": "rsvp", "text": "Please reply"},
  {"change": "recount", "card": "invitation", "ordered": 130},
  {"change": "recount", "card": "reply", "ordered": 300}
]
