{
  "wording": {
    "names": "Zo\u00e9 & Sam",
    "venue": "The Old Mill",
    "rsvp": "Kindly reply",
    "dinner": "Trout"
  },
  "cards": {
    "invitation": {
      "ordered": 100,
      "lines": [{"phrase": "names", "ink": "gold"}, {"phrase": "venue", "ink": "navy"}]
    },
    "reply": {"ordered": 100, "lines": [{"phrase": "rsvp", "ink": "navy"}]},
    "menu": {
      "ordered": 120,
      "lines": [{"phrase": "names", "ink": "gold"}, {"phrase": "dinner", "ink": "navy"}]
    }
  },
  "layouts": {
    "suite": {"cards": {"invitation": 2, "reply": 2}, "plate_price": 60, "sheet_price": 2},
    "menus": {"cards": {"menu": 4}, "plate_price": 60, "sheet_price": 2}
  },
  "press": {"setup_price": 40, "impression_price": 0.5, "spoilage": {"setup_sheets": 5, "percent": 0}}
}
