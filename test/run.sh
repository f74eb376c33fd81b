#!/bin/sh
# Takes an order through two rounds of changes with the built program, $PROGRAM.
set -eu

cat > order.json <<'END'
{
  "wording": {"venue": "The Old Mill"},
  "cards": {"invitation": {"ordered": 100, "lines": [{"phrase": "venue", "ink": "navy"}]}},
  "layouts": {"suite": {"cards": {"invitation": 2}, "plate_price": 60, "sheet_price": 2}},
  "press": {"setup_price": 40, "impression_price": 1, "spoilage": {"setup_sheets": 5, "percent": 0}},
  "work": {"plates": [{"layout": "suite", "ink": "navy"}], "finished": {"invitation": 100}}
}
END
echo '[{"change": "recolor", "to": "green"}]' > color.json
echo '[{"change": "reword", "phrase": "venue", "text": "Harbor House"}]' > venue.json

expect_price() {
  "$PROGRAM" "$1" "$2" > out
  grep -q "^Price of the changes  *$3\$" out || { echo "expected $3, but got: $(cat out)"; exit 1; }
}

# The color costs a setup and 55 sheets. The venue then adds only the plate.
expect_price order.json color.json 205.00
"$PROGRAM" order.json color.json --show revised > revised.json
expect_price revised.json venue.json 60.00

code=0
"$PROGRAM" venue.json order.json > out 2> err || code=$?
[ "$code" = 1 ]
[ ! -s out ]
grep -q venue.json err
