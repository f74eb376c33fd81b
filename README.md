# Wedding Stationery Second Thoughts

A library that prices changes to an approved letterpress order, and a small command that drives it. It traces each altered word or color to the plates and passes that it spoils, plans the reprint with its spoilage allowance, and quotes the price and each card's shortfall. It also quotes more or fewer cards, and new ones.

## The command

    stet build
    tmp/main demo/order.json demo/new-venue.json

```text
Changes
  invitation, venue: "The Old Mill" in navy -> "Harbor House" in navy
    spoils the navy plate of suite
  menu, venue: "The Old Mill" in navy -> "Harbor House" in navy
    spoils the navy plate of menus

Card        Ordered  Usable  Spoiled  Short  Planned
invitation      120       0      120    120      120
reply           120     120        0      0      120
menu            150       0        0    150      150

Plates to make
  navy plate of menus (remake)
  navy plate of suite (remake)

Layout  Paper   Passes      Sheets  Spoilage  Good
menus   rack 1  navy            61        11    50
suite   blank   gold, navy      82        22    60

Plates                         120.00
Press setups                   135.00
Paper                          196.80
Impressions                     74.90
Cost to finish                 526.70
Already in the approved price   66.35
Price of the changes           460.35
```

Under Changes, an invisible character in a text is shown as a JSON escape, such as `\u200d` for a joiner.

If a handling fee is charged, a row `Handling fee` comes just above the price, which includes it.

`--show json` prints the quote as JSON, where each card's counts have both the `approved` number and the one now `ordered`, and `handling_fee` is the amount charged, even if that's 0. `--show revised` prints the order as it stands if the couple accepts, which is the ORDER for their next change. The command writes no files. It exits with 1 for input that it refuses, 2 for a wrong option or a file that can't be read, and 3 if output was lost.

## An order

[demo/order.json](demo/order.json) is a whole one. The studio chooses all of the names.

| Field | What it holds |
|-|-|
| `wording` | The text of each phrase. Give a phrase two names if it may have to differ between cards. |
| `cards` | How many of each are `ordered`, and its `lines`, each a `phrase` in an `ink`. |
| `layouts` | The copies of each card on a sheet, and the prices of a plate and a sheet. A card may be on several layouts. |
| `press` | The price of setting up a plate, the price of one pass of one sheet, and the `spoilage`. Each pass wastes `setup_sheets`, and then `percent` of the rest, rounded up. |
| `handling_fee` | A flat fee for each submission of changes, or 0 if it's left out. It's added after the press work is priced. A submission that changes no card, or only orders fewer, doesn't pay it. |
| `work.plates` | The plates that have been made. |
| `work.stacks` | Uncut sheets, with the inks that have been `printed` on them. |
| `work.finished` | How many of each card are printed and cut. Don't also count these in a stack. |

A revised order also records `work.retired_plates`, and each stack's `spoiled_cards`. When a retired plate has been remade, move it back to `work.plates`.

## Changes

A file of changes is a JSON list of those that are submitted together, such as [demo/new-colors.json](demo/new-colors.json).

- `{"change": "reword", "phrase": "venue", "text": "Harbor House"}` changes a phrase on every card. Blank text removes it.
- `{"change": "recolor", "from": "gold", "to": "copper"}` moves lines to another ink. Choose the lines by any of `from`, `card` and `phrase`, or leave those out to take them all.
- `{"change": "recount", "card": "invitation", "ordered": 140}` sets how many of a card are ordered. It spoils nothing, and ordering fewer earns no refund.
- `{"change": "add", "card": "thanks", "ordered": 80, "wording": {"thanks": "Thank you"}, "lines": [{"phrase": "thanks", "ink": "navy"}], "layout": "notes", "copies": 4, "plate_price": 40, "sheet_price": 1.5}` adds a card. `wording` is optional, and gives new phrases only. With both prices it begins a new layout. With neither it takes spare room on an existing one, and spoils the plate of each ink that it prints.

An add may use the phrases and layout of an earlier add in its list. Other changes can name only what the approved order has.

## The library

It's in src/letterpress/, and does no input or output. From a module in src/:

```stet
import ./letterpress/amounts { Price }
import ./letterpress/changes { Reword }
import ./letterpress/orders { Order }
import ./letterpress/quotes { quote }

pub fn price_of_new_venue(order: Order, venue: Str) -> Price {
  quote(order, [:reword(Reword { phrase: "venue", text: venue })]).price
}
```

`quote` fails with an `OrderError`, a `ChangeError` or `TooLarge`. Its two halves can be called alone: `revisions.revise` finds the work that survives a change, and `plans.plan` makes a fresh plan to finish an order. Only `quote` compares that with the approved runs, and with the plans that leave recounted cards at their approved numbers.

## What's proved

These hold for every quote that the library returns. The claims are on `quote`, `fewer_never_costs_more` and `fee_never_changes_the_plan` in quotes.stet.

They rely on the library's judgment of whether two texts print alike, whether a text is blank, and whether two names are of one ink. That judgment (spelling.stet) is only tested. A slip in it could reprint correct cards, or drop a correction and count wrong ones.

- The revised design has the words, colors, numbers, cards and layouts that the changes ask for, and no other change. Where changes overlap, the last one wins. The approved prices and the handling fee stay.
- Names that are judged to be of one ink are spelled alike, throughout the order and the revised order.
- A plate isn't charged if its layout has one on hand with the same image, in any ink. Each plate that the plan needs and the studio lacks is charged exactly once.
- The plan uses no outdated plate.
- Finished cards count toward the order if, and only if, their words and colors are unchanged. The shortfall is what they leave lacking.
- A card on a stack is written off if, and only if, a pass that it has had is now wrong for it, or it was written off before.
- Recounts that are sent by themselves spoil no plate, sheet or card. Beside other changes, what's spoiled still doesn't depend on the numbers.
- A new card is counted only from runs that print every one of its inks, each from a plate that the plan makes.
- After spoilage, the planned sheets and the usable cards come to at least the ordered number of every card. No stack is used twice, or for more sheets than it has.
- The plan has nothing to spare. With one sheet fewer in any run, some card would be short. Each pass is for a card that the usable cards and the other runs leave lacking, and no sheet gets an ink twice.
- The cost to finish is exactly the plan's plates, setups, paper and impressions, each counted once. A plate has one setup however many runs use it, and a stack's paper isn't charged again.
- The price before the handling fee is the cost to finish, less the cost of the approved plan, and is never below zero. It never includes a plate that both plans make. The approved plan is the one that the library makes for the unchanged order, which may not be the one that the couple last accepted.
- The handling fee is added to that once, however many changes are sent. It's charged if, and only if, some card's words or colors change or its number is raised. A new card counts as one that was blank and at 0.
- Two quotes that differ only in the order's fee have the same plates, runs and cost to finish, and the same amount already in the approved price.
- If the approved plan's runs still finish the changed order, the cost to finish is no more than they would now cost, with any plates that they lack. They keep their paper, sheets and inks, and only drop a pass that would now print nothing. So this doesn't cover replacing an ink that they have yet to print.
- No layout's runs are paid for when cutting the stacks would do instead. If the order could be finished by leaving out the runs on one layout, keeping the others, and cutting any stacks that then have no pass, that would cost no less than the plan. This holds for the approved plan too, and is checked on every call.
- Ordering fewer never costs more, fee included, than the same revised order would with all of the lowered cards back at their approved numbers.
- Changes that add no card, and leave every card's words, colors and number as they were, cost nothing, not even the fee.

## Where the proofs stop

These are only tested:

- That a valid order and its changes get a quote, and that invalid ones are refused. The proofs say nothing about a call that fails, panics or never ends. That a revised order is valid is also checked at run time, whenever it's planned.
- That a plan never costs more than a fresh one that ignores the stacks, or than starting it with a stack that it leaves out. That a quote departs from the fresh plan only for one that beats the search. Apart from the three limits on the cost above, nothing about which stacks and layouts are chosen is proved.
- That leaving out the recounts that lower a number changes nothing else in the revised order, and so is never cheaper.
- That extra cards which the approved runs yield stay free beside other changes, within the limit below.
- That a plan which keeps the rules on extra cards and on cutting stays as it is, and the order in which stacks are cut.
- That a corrected letter is never dropped, that pasted spaces and line breaks cost nothing, and that spaces in an ink's name don't count.
- That new cards, phrases and layouts come last.
- The tracing, and whether a plate is called new or a remake.
- The JSON, the report and the command.

Besides examples, a model workshop carries out the quotes for generated orders, reads the cards that come out, and checks the bill and the tracing. It also carries out the approved runs, and compares the two bills, and quotes the same changes again without the lowered numbers, without the fee, and with each choice of the extra cards. It tries cutting the stacks in place of each layout's runs too. The search is also tried on generated orders in which many layouts compete, and rewordings on generated ways of typing the same text. Every kanji is told from every other, and every kind of space is tried before every kind of line break.

The record of completed work is taken on trust. If the wording or an ink is edited in the order itself, and not by a change, the plates and cards that it spoils still count as correct.

## Limits

A plan has nothing to spare, but it isn't always the cheapest possible, for two reasons.

- The choice among stacks and layouts is a local search. It tries a stack by putting it first and sizing every run anew, so it can leave out one that would save money if the other runs were only trimmed. In one test, the plan costs 257.50 where that would cost 227.50.
- A layout's blank sheets make one run, as do a stack's, and all of them go through every ink that any lacking card needs. So a plan can be dearer even with one layout and no stacks. Take the demo's suite, with its navy plate to remake, and 10 invitations and 300 replies lacking. The plan is 180 sheets in both inks, for 707.75, while 23 sheets in both inks and 160 in navy would cost 663.15.

The price is the difference between two such plans, so it can be above or below the difference between the two cheapest.

Cutting stacks is tried in place of all of one layout's runs, and not of just some of them. It's tried on the plan that a quote has chosen, so where that plan needs no mending, a fresh one with its stacks cut can be cheaper.

The approved runs are kept only if they finish the whole order. If a change leaves them short of any card, all of it is planned afresh.

Extra cards that the approved runs yield add nothing to the press work, if the plan for the other changes yields them too. That holds for any choice of them, as long as a submission raises at most four cards within what the approved runs yield. If it raises more, they're only compared with leaving all of them out, so one of them can still add to the price.

Ordering fewer is compared with leaving all of the lowered cards at their approved numbers. Lowering two cards can still cost more than lowering just one of them.

Within a line, only the no-break spaces U+00A0 and U+202F pass for a space. Any other, such as a thin space, a tab or U+3000, has its own width, so pasting it in place of a space remakes the plate.

Whether a layout has spare room for a new card is taken on trust.

An order doesn't store its plan. The next quote starts from a fresh plan for the revised order, even if that is dearer than the one that the couple accepted. So a quote that keeps the approved runs may have a cost to finish of 581.40, and the next may count 614.55 as already in the approved price.

An order with 5,000 different place cards takes under two seconds, and twice as many take four times as long. It's slower if many layouts have a card in common, or one layout has many stacks: about a second for 30 such layouts and 7 for 60, or 2 seconds for 80 stacks and 11 for 160. Lowering any numbers doubles the planning of the changed order, and so does each of up to four cards that are raised within what the approved runs yield. With all of those, it's planned 32 times, and the 5,000 cards take about 20 seconds. They take about 12 if all of their 500 layouts have stacks to cut in place of a pass.
