{
  "wording": {
    "names": "Zoé & Sam",
    "date": "Saturday, the twelfth of June",
    "venue": "The Old Mill",
    "rsvp": "Kindly reply by the first of May",
    "dinner": "Trout, new potatoes, lemon tart"
  },
  "cards": {
    "invitation": {
      "ordered": 120,
      "lines": [
        {"phrase": "names", "ink": "gold"},
        {"phrase": "date", "ink": "navy"},
        {"phrase": "venue", "ink": "navy"}
      ]
    },
    "reply": {"ordered": 120, "lines": [{"phrase": "rsvp", "ink": "navy"}]},
    "menu": {
      "ordered": 150,
      "lines": [
        {"phrase": "names", "ink": "gold"},
        {"phrase": "venue", "ink": "navy"},
        {"phrase": "dinner", "ink": "navy"}
      ]
    }
  },
  "layouts": {
    "suite": {"cards": {"invitation": 2, "reply": 2}, "plate_price": 65.00, "sheet_price": 2.40},
    "menus": {"cards": {"menu": 3}, "plate_price": 55.00, "sheet_price": 1.90}
  },
  "press": {
    "setup_price": 45.00,
    "impression_price": 0.35,
    "spoilage": {"setup_sheets": 8, "percent": 4}
  },
  "work": {
    "plates": [
      {"layout": "suite", "ink": "gold"},
      {"layout": "suite", "ink": "navy"},
      {"layout": "menus", "ink": "gold"},
      {"layout": "menus", "ink": "navy"}
    ],
    "stacks": {"rack 1": {"layout": "menus", "sheets": 61, "printed": ["gold"]}},
    "finished": {"invitation": 120, "reply": 120}
  }
}
