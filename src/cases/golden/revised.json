{
  "wording": {
    "names": "Anna & Lee",
    "rsvp": "Kindly reply"
  },
  "cards": {
    "invitation": {
      "ordered": 100,
      "lines": [
        {
          "phrase": "names",
          "ink": "navy"
        }
      ]
    },
    "reply": {
      "ordered": 100,
      "lines": [
        {
          "phrase": "rsvp",
          "ink": "navy"
        }
      ]
    }
  },
  "layouts": {
    "suite": {
      "cards": {
        "invitation": 2,
        "reply": 2
      },
      "plate_price": 60.00,
      "sheet_price": 2.00
    }
  },
  "press": {
    "setup_price": 40.00,
    "impression_price": 0.50,
    "spoilage": {
      "setup_sheets": 5,
      "percent": 0.00
    }
  },
  "work": {
    "plates": [],
    "retired_plates": [
      {
        "layout": "suite",
        "ink": "navy"
      }
    ],
    "stacks": {
      "rack": {
        "layout": "suite",
        "sheets": 30,
        "printed": [
          "navy"
        ],
        "spoiled_cards": [
          "invitation"
        ]
      }
    },
    "finished": {
      "reply": 40
    }
  },
  "handling_fee": 25.00
}
