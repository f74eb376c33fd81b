# Wedding Stationery Second Thoughts

A couple has approved their letterpress invitations, the studio has started printing, and then the venue changes. This program tells the studio what to charge. It finds the work that each new word or color spoils, plans the reprint, and quotes the price and how many of each card are lacking. It also quotes more cards, fewer cards and new ones. It's a library, with a small command that drives it.

## The words that it uses

- A **layout** is the set of cards that share one sheet of paper, such as two invitations and two replies. The sheet is **cut** into cards once it's printed.
- A **plate** prints all that one layout has in one ink. A layout in gold and navy needs two plates.
- A **pass** takes sheets through the press once, with one plate. Putting the plate on the press is a **setup**, and one pass of one sheet is an **impression**. Every pass wastes some sheets, which is its **spoilage**.
- A **stack** is a pile of uncut sheets of one layout, which have all had the same passes so far.
- A **run** takes some blank sheets, or some of a stack, through the passes that they need. A run is **trimmed** when it's given fewer sheets or passes.
- A **plan** is the plates and runs that would finish an order. A **fresh plan** is made from the order alone, without regard to any earlier plan.
- The **approved plan** is the fresh plan for the order before the changes, and its runs are the **approved runs**. The couple's approved price already pays for it.
- **Extra cards** are those that runs yield beyond the number ordered, because a sheet is printed whole.
- A **submission** is a list of changes that are sent together, and the **revised order** is the order once they're accepted.

## Quoting a change

The order in [demo/order.json](demo/order.json) is for 120 invitations, 120 replies and 150 menus, in gold and navy. The invitations and replies share the layout `suite`, and the menus have their own. All four plates have been made, and the invitations and replies are finished. The menus are on a stack of 61 sheets, `rack 1`, which has had its gold pass and is waiting for its navy one.

Now the couple changes the venue, which the invitation and the menu both print in navy. From the top of this project, build the command, and give it the order and the changes:

    stet build
    tmp/main demo/order.json demo/new-venue.json

```text
Changes
  invitation, venue: "The Old Mill" in navy -> "Harbor House" in navy
    spoils the navy plate of suite
  menu, venue: "The Old Mill" in navy -> "Harbor House" in navy
    spoils the navy plate of menus

Card        Ordered  Usable  Spoiled  Short  Planned
invitation      120       0      120    120      120
reply           120     120        0      0      120
menu            150       0        0    150      150

Plates to make
  navy plate of menus (remake)
  navy plate of suite (remake)

Layout  Paper   Passes      Sheets  Spoilage  Good
menus   rack 1  navy            61        11    50
suite   blank   gold, navy      82        22    60

Plates                         120.00
Press setups                   135.00
Paper                          196.80
Impressions                     74.90
Cost to finish                 526.70
Already in the approved price   66.35
Price of the changes           460.35
```

Both navy plates have the old venue, so they're remade, for 55.00 and 65.00. The finished invitations are spoiled, and 120 new ones take 60 good sheets, or 82 with the spoilage of two passes. Those sheets also give 120 extra replies. The stack of menus has no navy on it yet, so it's still good.

With three setups at 45.00, the 82 blank sheets at 2.40 and 214 impressions at 0.35, finishing the order now costs 526.70. The approved plan was just the menus' navy pass, which is one setup and 61 impressions, or 66.35. That's already paid for, so the change costs 526.70 less 66.35, which is 460.35.

If a handling fee is charged, a row `Handling fee` comes just above the price, which includes it. Under Changes, an invisible character in a text is shown as a JSON escape, such as `\u200d` for a joiner.

The command has one option, and writes no files.

- `--show json` prints the quote as JSON. Each card's counts have both the `approved` number and the one now `ordered`, and `handling_fee` is the amount charged, even if that's 0.
- `--show revised` prints the revised order. If the couple accepts, save it, and give it as the order for their next change.

It exits with 1 for input that it refuses, 2 for a wrong option or a file that can't be read, and 3 if output was lost.

## Writing an order

An order is a JSON object with these fields. The studio chooses all of the names in it.

| Field | What it holds |
|-|-|
| `wording` | The text of each phrase. Give a phrase two names if it may have to differ between cards. |
| `cards` | How many of each are `ordered`, and its `lines`, each a `phrase` in an `ink`. |
| `layouts` | The copies of each card on a sheet, and the prices of a plate and a sheet. A card may be on several layouts. |
| `press` | The prices of a setup and an impression, and the `spoilage`. Each pass wastes `setup_sheets`, and then `percent` of the rest, rounded up. |
| `handling_fee` | A flat fee for each submission, or 0 if it's left out. It's added after the press work is priced. A submission that changes no card, or only orders fewer, doesn't pay it. |
| `work.plates` | The plates that have been made. |
| `work.stacks` | The stacks, with the inks that have been `printed` on them. |
| `work.finished` | How many of each card are printed and cut. Don't also count these in a stack. |

A revised order also records `work.retired_plates`, which a change has spoiled or given to another ink, and each stack's `spoiled_cards`. When a retired plate has been remade, move it back to `work.plates`.

## Writing changes

A submission is a JSON list, such as [demo/new-colors.json](demo/new-colors.json). There are four kinds of change.

- `{"change": "reword", "phrase": "venue", "text": "Harbor House"}` changes a phrase on every card. Blank text removes it.
- `{"change": "recolor", "from": "gold", "to": "copper"}` moves lines to another ink. Choose the lines by any of `from`, `card` and `phrase`, or leave those out to take them all.
- `{"change": "recount", "card": "invitation", "ordered": 140}` sets how many of a card are ordered. It spoils nothing, and ordering fewer earns no refund.
- `{"change": "add", "card": "thanks", "ordered": 80, "wording": {"thanks": "Thank you"}, "lines": [{"phrase": "thanks", "ink": "navy"}], "layout": "notes", "copies": 4, "plate_price": 40, "sheet_price": 1.5}` adds a card. `wording` is optional, and gives new phrases only. With both prices it begins a new layout. With neither it takes spare room on an existing one, and spoils the plate of each ink that it prints.

An add may use the phrases and layout of an earlier add in its list. Other changes can name only what the approved order has. [NOTES.md](NOTES.md) has the finer rules, such as which differences in a text count as a change.

## Using the library

The library is in src/letterpress/, and does no input or output. A module in src/ can call it like this:

```stet
import ./letterpress/amounts { Price }
import ./letterpress/changes { Reword }
import ./letterpress/orders { Order }
import ./letterpress/quotes { quote }

pub fn price_of_new_venue(order: Order, venue: Str) -> Price {
  quote(order, [:reword(Reword { phrase: "venue", text: venue })]).price
}
```

`quote` fails with an `OrderError`, a `ChangeError` or `TooLarge`. Its two halves can be called alone: `revisions.revise` finds the work that survives a change, and `plans.plan` makes a fresh plan. Only `quote` also compares that plan with the approved runs, and with the plans that leave recounted cards at their approved numbers. `plan_variant` in plans.stet gives those steps in order.

## What's proved

Stet's prover shows that the rules below hold for every quote that the library returns. To check them, run `stet prove`. The claims are on `quote`, `fewer_never_costs_more` and `fee_never_changes_the_plan` in quotes.stet.

They rely on the library's judgment of whether two texts print alike, whether a text is blank, and whether two names are of one ink. That judgment, in spelling.stet, is only tested. A slip in it could reprint correct cards, or drop a correction and count wrong ones.

**The couple is quoted for what they asked for.**

- The revised order has the words, colors, numbers, cards and layouts that the changes ask for, and no other change to its design. Where changes overlap, the last one wins. The approved prices and the handling fee stay.
- Names that are judged to be of one ink are spelled alike, throughout the order and the revised order.

**Good work is kept, and spoiled work isn't used.**

- A plate isn't charged if its layout has one on hand with the same image, in any ink. Each plate that the plan needs and the studio lacks is charged exactly once, and the plan uses no outdated plate.
- Finished cards count toward the order if, and only if, their words and colors are unchanged. The shortfall is what they leave lacking.
- A card on a stack is written off if, and only if, a pass that it has had is now wrong for it, or it was written off before.
- Recounts that are sent by themselves spoil no plate, sheet or card. Beside other changes, what's spoiled still doesn't depend on the numbers.

**The plan gives enough cards, with nothing to spare.**

- After spoilage, the planned sheets and the usable cards come to at least the ordered number of every card. No stack is used twice, or for more sheets than it has.
- A new card is counted only from runs that print every one of its inks, each from a plate that the plan makes.
- With one sheet fewer in any run, some card would be short. Each pass is for a card that the usable cards and the other runs leave lacking, and no sheet gets an ink twice.

**The price adds up.**

- The cost to finish is exactly the plan's plates, setups, paper and impressions, each counted once. A plate has one setup however many runs use it, and a stack's paper isn't charged again.
- The price before the handling fee is the cost to finish, less the cost of the approved plan, and is never below zero. It never includes a plate that both plans make.
- The handling fee is added to that once, however many changes are sent. It's charged if, and only if, some card's words or colors change or its number is raised. A new card counts as one that was blank and at 0.
- Two quotes that differ only in the order's fee have the same plates, runs and cost to finish, and the same amount already in the approved price.
- Changes that add no card, and leave every card's words, colors and number as they were, cost nothing, not even the fee.

**The plan is no dearer than three alternatives.**

- If the approved runs still finish the revised order, the cost to finish is no more than they would now cost, with any plates that they lack. They keep their paper, sheets and inks, and only drop a pass that would now print nothing. So this doesn't apply to replacing an ink that they have yet to print.
- No layout's runs are paid for when cutting the stacks would do instead. If the order could be finished by leaving out the runs on one layout, keeping the others, and cutting any stacks that then have no pass, that would cost no less than the plan. This holds for the approved plan too, and is checked on every call.
- Ordering fewer never costs more, fee included, than the same revised order would with all of the lowered cards back at their approved numbers.

## What's only tested

The proofs say nothing about a call that fails, panics or never ends. Apart from the three alternatives above, they also say nothing about which stacks and layouts are chosen. So only tests show these things:

- A valid order and its changes get a quote, and invalid ones are refused. That a revised order is valid is also checked at run time, whenever it's planned.
- A plan never costs more than a fresh one that ignores the stacks, or than starting it with a stack that it leaves out.
- A quote departs from the fresh plan only for one that's cheaper than the search found. A plan that already keeps the rules on extra cards and on cutting stays as it is, and stacks are cut in the order that NOTES.md gives.
- Leaving out the recounts that lower a number changes nothing else in the revised order, and so is never cheaper.
- Extra cards from the approved runs stay free beside other changes, within the limit below.
- A corrected letter is never dropped, pasted spaces and line breaks cost nothing, and spaces in an ink's name don't count.
- New cards, phrases and layouts come last in the revised order.
- Each change is traced to the right plates and passes, and each plate is rightly called new or a remake.
- The JSON, the report and the command are as this page says.

To run the tests, use `stet test --scripts`. The command's cases are in src/cases/, and the library's are beside its modules. A model workshop, in src/letterpress/workshop/, also carries out the quotes for generated orders, reads the cards that come out, and checks the bill and the tracing. Those quotes are compared with keeping to the approved runs and with cutting the stacks. They're also asked for again without the lowered numbers, without the fee, and with each choice of the extra cards. Other tests generate orders in which many layouts compete, and many ways of typing the same text. Every kanji is told from every other, and every kind of space is tried before every kind of line break.

## Limits

### What's taken on trust

The record of completed work is believed. If the wording or an ink is edited in the order itself, and not by a change, the plates and cards that it spoils still count as correct. Nor does the program check that a layout has spare room for a new card.

### A plan isn't always the cheapest

The price is the difference between two plans, and either may be dearer than it could be. So the price can be above or below the difference between the two cheapest.

- Stacks and layouts are chosen by a local search. It tries a stack by putting it first and sizing every run anew, so it can leave out one that would save money if the other runs were only trimmed.
- A layout's blank sheets make one run, as do a stack's, and all of them go through every ink that any lacking card needs. So a plan can be dearer even with one layout and no stacks. On the demo's order, [demo/more-replies.json](demo/more-replies.json) leaves 10 invitations and 300 replies lacking. It's quoted at 707.75, for 180 sheets in both inks, while 23 sheets in both inks and 160 in navy would make it 663.15.
- Cutting stacks is tried in place of all of one layout's runs, and not of just some of them. It's tried on the plan that a quote has chosen, so where it saves nothing there, a fresh plan with its stacks cut can still be cheaper.
- The approved runs are kept only if they finish the whole order. If a change leaves them short of any card, all of it is planned afresh.
- Extra cards from the approved runs add nothing to the press work, if the plan for the other changes yields them too. That holds for any choice of them, as long as a submission asks for extra ones of at most four cards. With more, they're only compared with leaving all of them out, so one of them can still add to the price.
- Ordering fewer is compared with leaving all of the lowered cards at their approved numbers. Lowering two cards can still cost more than lowering just one of them.
- An order doesn't store its plan, so the approved plan may not be the one that the couple last accepted. The next quote starts from a fresh plan for the revised order. If that's the dearer one, it counts more as already in the approved price than the last quote's cost to finish.

### Text

- Within a line, only the no-break spaces U+00A0 and U+202F pass for a space. Any other, such as a thin space, a tab or U+3000, has its own width, so pasting it in place of a space remakes the plate.
- The report shows the line breaks U+0085, U+2028 and U+2029 as U+FFFD, the replacement character. They're priced as any other line break is.

### Speed

These times are from one machine, for the wedding that [test/large.py](test/large.py) builds. Each guest has their own place card, and ten of them share a layout.

- A quote for 5,000 guests takes about a second, and twice as many take four times as long.
- It's slower if many layouts have a card in common. With a tag on every layout, 300 guests take half a second and 600 take three seconds. The time grows about as fast with the number of stacks that one layout has.
- Lowering any numbers doubles the planning of the revised order, and so does asking for extra ones of each of up to four cards. With all of those, it's planned 32 times, and 5,000 guests take about 12 seconds.
- They take about 6 seconds if all of their 500 layouts have stacks to cut in place of a pass.
