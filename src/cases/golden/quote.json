{
  "price": 262.50,
  "handling_fee": 25.00,
  "already_covered": 0.00,
  "alterations": [
    {
      "card": "invitation",
      "phrase": "names",
      "was": {
        "text": "Ana & Lee",
        "ink": "navy"
      },
      "now": {
        "text": "Anna & Lee",
        "ink": "navy"
      },
      "spoiled_plates": [
        {
          "layout": "suite",
          "ink": "navy"
        }
      ],
      "reinked_plates": [],
      "spoiled_passes": [
        {
          "stack": "rack",
          "ink": "navy"
        }
      ]
    }
  ],
  "cards": {
    "invitation": {
      "approved": 100,
      "ordered": 100,
      "usable": 0,
      "spoiled": 40,
      "shortfall": 100,
      "planned": 100
    },
    "reply": {
      "approved": 100,
      "ordered": 100,
      "usable": 40,
      "spoiled": 0,
      "shortfall": 60,
      "planned": 100
    }
  },
  "plan": {
    "plates": [
      {
        "layout": "suite",
        "ink": "navy"
      }
    ],
    "runs": [
      {
        "paper": {
          "blank": "suite"
        },
        "inks": [
          "navy"
        ],
        "sheets": 55
      }
    ],
    "cost": {
      "plates": 60.00,
      "setups": 40.00,
      "paper": 110.00,
      "impressions": 27.50,
      "total": 237.50
    }
  },
  "remade_plates": [
    {
      "layout": "suite",
      "ink": "navy"
    }
  ],
  "revised": {
    "wording": {
      "names": "Anna & Lee",
      "rsvp": "Kindly reply"
    },
    "cards": {
      "invitation": {
        "ordered": 100,
        "lines": [
          {
            "phrase": "names",
            "ink": "navy"
          }
        ]
      },
      "reply": {
        "ordered": 100,
        "lines": [
          {
            "phrase": "rsvp",
            "ink": "navy"
          }
        ]
      }
    },
    "layouts": {
      "suite": {
        "cards": {
          "invitation": 2,
          "reply": 2
        },
        "plate_price": 60.00,
        "sheet_price": 2.00
      }
    },
    "press": {
      "setup_price": 40.00,
      "impression_price": 0.50,
      "spoilage": {
        "setup_sheets": 5,
        "percent": 0.00
      }
    },
    "work": {
      "plates": [],
      "retired_plates": [
        {
          "layout": "suite",
          "ink": "navy"
        }
      ],
      "stacks": {
        "rack": {
          "layout": "suite",
          "sheets": 30,
          "printed": [
            "navy"
          ],
          "spoiled_cards": [
            "invitation"
          ]
        }
      },
      "finished": {
        "reply": 40
      }
    },
    "handling_fee": 25.00
  }
}
