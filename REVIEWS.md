# Reviews

## 2027-01-08, of 059b3d6

### What was tried
- 15,000 generated orders through the built program, each with two rounds of changes. A separate script checked the plates charged, the card counts, ignoring the stacks, ordering fewer, and spare cards. Then 40,000 small orders, aimed at two recounts in one submission. Only bug 1 came of these.
- Retyped texts and ink names, which gave bugs 2 and 3.
- Odd fees and counts, repeated and misspelled fields, empty, cut and doubled files, and piping `--show revised` into the next quote. All were read or refused rightly. Nothing was found wrong with the handling fee.
- Up to 5,000 place cards, and 5,000 changes at once. The slowest took 14 seconds.

### Bugs, worst first

**1. Spare cards that should be free add 400.00, when another number is raised too.** The order:

```json
{"wording": {"invitation": "Invitation", "reply": "Reply", "menu": "Menu"},
 "cards": {
  "invitation": {"ordered": 150, "lines": [{"phrase": "invitation", "ink": "navy"}]},
  "reply": {"ordered": 60, "lines": [{"phrase": "reply", "ink": "gold"}]},
  "menu": {"ordered": 40, "lines": [{"phrase": "menu", "ink": "navy"}]}},
 "layouts": {
  "A": {"cards": {"menu": 2, "invitation": 1, "reply": 4}, "plate_price": 60, "sheet_price": 2},
  "B": {"cards": {"invitation": 1, "reply": 3, "menu": 3}, "plate_price": 60, "sheet_price": 3},
  "C": {"cards": {"reply": 1, "invitation": 4}, "plate_price": 40, "sheet_price": 1}},
 "press": {"setup_price": 10, "impression_price": 1, "spoilage": {"setup_sheets": 0, "percent": 0}},
 "work": {
  "plates": [
   {"layout": "A", "ink": "gold"}, {"layout": "A", "ink": "navy"},
   {"layout": "B", "ink": "gold"}, {"layout": "B", "ink": "navy"},
   {"layout": "C", "ink": "gold"}, {"layout": "C", "ink": "navy"}],
  "stacks": {
   "s0": {"layout": "B", "sheets": 20, "printed": ["gold"]},
   "s1": {"layout": "A", "sheets": 40, "printed": ["gold", "navy"]}}}}
```

The changes:

```json
[{"change": "recolor", "to": "red", "phrase": "menu"},
 {"change": "recount", "card": "menu", "ordered": 76},
 {"change": "recount", "card": "reply", "ordered": 152}]
```

- Right answer: at most 114.00. The approved runs yield 152 replies. The first two changes alone cost 114.00, and their plan yields 212. NOTES.md says that such extra cards "add nothing as long as the plan for those changes yields them too".
- The program quotes 514.00. Among the 40,000 small orders there were 363 such overcharges, some on orders with no work done.

**2. A space at the end of a line, or another line ending, remakes plates and discards correct cards.** In demo/order.json, set `venue` to `"The Old Mill\nKyoto"`. Reword it to `"The Old Mill\u3000\nKyoto"`. That's the space that a Japanese keyboard types.

- Right answer: no change, and 0.00. Rule 1 charges a plate again only if what it prints has changed, and NOTES.md says that new text isn't a change if it differs only in the space "at the end of a line" or "in its line endings". The same space at the end of the whole text is free.
- The program quotes 460.35, remakes both navy plates and spoils 120 finished invitations. It does the same with a thin, em or narrow no-break space there (U+2009, U+2003, U+202F), and with a lone `\r` or U+2028 in place of the `\n`.

**3. An ink's name with a space left out passes for a new ink.** In demo/order.json, replace every `"gold"` with `"PMS 871"`. Send `[{"change": "recolor", "from": "PMS 871", "to": "PMS871"}]`.

- Right answer: a refusal. NOTES.md says that two spellings of one ink are refused "even if they differ only in spacing", as a doubled space is.
- The program quotes 547.35, and spoils 120 finished invitations and rack 1. It does the same for "PMS 871 U" and "PMS 871U", and for "rose gold" and "rosegold".

### For the owner to decide
README.md or NOTES.md names each of these gaps, so they aren't counted as bugs. Each was tried, and can cost the couple or the studio money.

- **Should an approved pass follow its plate into a new ink?** On one order with no work done, taking a phrase off costs 0.00, and so does replacing navy with plum. Sent together they cost 130.00, for a plan of 460.00, though the approved runs in plum would still do it for 330.00.
- **Should an order keep the plan that was accepted?** On that order, the couple accepts taking the phrase off, with 330.00 to finish. The next quote counts 460.00 as already in the approved price, so up to 130.00 of later work would be given away.
- **Should lowering a second card ever raise the price?** On one order, a rewording with 20 fewer invitations costs 24.00. With 20 fewer replies as well, it costs 60.00.
- **Should one layout's blank sheets be split into two runs?** On the demo, rewording `rsvp` with 130 invitations and 300 replies costs 707.75. It runs 180 sheets through gold for the sake of 10 invitations, where README.md shows that two runs would save 44.60.
- **Should a couple pay again for cards that they got no refund for?** On the demo, going from 150 menus to 100 refunds nothing, and going back to 150 costs 5.95.
- **Should an order that was edited by hand be caught?** If the demo's venue is changed in the order itself, the new venue is quoted at 0.00, and 120 invitations with the old one count as correct.
- **Should a layout say how much room it has?** Adding 500 copies of a card to each sheet of `menus` is accepted, and plans 25,000 cards for 55.00.
- The open question in NOTES.md, on the fee for only ordering fewer, still stands.

## 2027-01-08, second review, of 6188e64

The code is the same as in the review above, so its three bugs still stand.

### What was tried
- Real changes of text that might pass for no change, the reverse of bug 2. That gave bug 4.
- 10,000 generated orders, each through five rounds of changes, new cards included, with plates made and sheets printed between rounds. A separate script checked each plate and pass that the tracing names. None was wrong, and no revised order was refused.
- 80,000 small orders. No plan left out a stack that was worth starting with, and spare cards stayed free beside a lowered number. 34,340 of the plans were also compared with every ranking of their papers, and 509 could have been cheaper. See the first two questions below.
- Repeated names, nulls, a byte-order mark, text that isn't UTF-8, control characters in the report, a link, a folder, a full disk, and README.md's library example from another module. Nothing was wrong.
- Up to 400 guests on 100 layouts that share a card, with up to two stacks each for 300 guests. The slowest took 25 seconds.

### Bugs

**4. A name corrected to another form of its kanji is dropped without warning, and the old cards count as correct.** In demo/order.json, set `names` to `"\u795e\u7530 & Sam"`, which is the surname Kanda. The family writes its first character in the traditional form, with 示 on the left in place of 礻:

```json
[{"change": "reword", "phrase": "names", "text": "\ufa19\u7530 & Sam"}]
```

- Right answer: 667.35, with both gold plates remade, and 120 invitations and rack 1 spoiled. The program quotes just that when the same form is typed with a variation selector, as `"\u795e\ufe00\u7530 & Sam"`. Unicode calls U+795E and U+FA19 equivalent, but Japanese fonts draw them differently, and the difference is none of those that NOTES.md ignores. So rules 5 and 7 apply.
- The program says `Changes: none`, quotes 0.00 and counts the 120 invitations as usable. The revised order keeps the old character. Sent with the new venue, the correction vanishes from a quote of 460.35, which reprints the invitations with the wrong name again.
- It's the same for U+585A to U+FA10 and back, U+7965 to U+FA1A, U+798F to U+FA1B, U+9686 to U+F9DC, and U+90FD to U+FA26, all of which are used in names.

### For the owner to decide
README.md or NOTES.md names each of these gaps, and the review above doesn't list them. Each was tried.

- **Should correct cards on uncut sheets always be used before any are printed?** On the demo, put all of the invitation's lines in gold, and add two stacks of 30 `suite` sheets, one printed in gold and one in navy. Going to 140 invitations costs 0.00, and so does going to 140 replies, since they only need cutting. Together they cost 51.65, for a navy pass on the gold stack, while 60 correct replies sit unused.
- **Should a small order get the cheapest plan?** Take 80 invitations and 150 replies, all in navy, with no work done. Layout A has 1 invitation and 2 replies, B has 4 and 1, and C has 4 replies. A plate is 60, a sheet 3, a setup 10 and an impression 1, and spoilage is 5 sheets and 4%. Moving the replies to gold costs 195.00. It costs 217.00 if the file lists A last, and 20.00 if A is left out.
- **Should a recoloring reach a new card that's sent with it?** On the demo, a gold thank-you card that's added beside `{"change": "recolor", "to": "copper"}` is planned in gold, while every other card turns copper.
- **Should an indent on a text's first line count?** Rewording `"The Old Mill\n    Bath"` to `"    The Old Mill\n    Bath"` lines the two up, but is dropped as no change. An indent on the second line does count.
- **Is a narrow no-break space a space?** NOTES.md says that a no-break space is, but only U+00A0 is taken so. With the demo's `date` as `"June 12, 4:00 PM"`, pasting it back with U+202F before the PM, as some calendars write it, costs 405.35 and spoils 120 invitations.
- **Should a change that's taken back before any work is done restore the old work?** On the demo, accept the new venue for 460.35, and then go back to the old one. The plan still remakes two plates and reprints 120 invitations, just like those that the studio has.
- **Should a spoiled plate still print the cards that it's right for?** On the demo, 0 replies and 140 invitations cost 173.65. Rewording the canceled reply as well adds a plate, at 65.00, though no reply is printed.
- **Should a new card on its own layout unsettle the rest of the plan?** Take the three cards that `check_approved_runs` in test/large.py adds, by themselves. Taking the date off costs 0.00, and a thank-you card on a new layout costs 142.50. Together they cost 192.50.
