# Notes

## Open questions
- **Does a new color need a new plate?** A plate has no color of its own, so we say no, as long as all of its lines move to one ink that gains nothing else. The sheets that it printed are still spoiled.
- **Is the unfinished work already paid for?** We say yes. A change costs what it takes to finish the changed order, less what it would have taken to finish the approved one.
- **Does a change that saves work earn a refund?** We say no. Its price is zero, and the quote shows both costs, so the studio can offer one. Nor is the saving carried forward, so a later change that brings the work back pays for it. On the demo with no work done, taking the names off is free, and putting them back costs 311.20.
- **Does a quote have to use the cheapest plan?** We say no, and README.md gives the two limits. The alternative is an exact search that can split a layout's sheets by ink, which is a new planner.
  - Take the demo with no stack, 300 replies still to print and all else finished. A new date costs 209.00, where two runs would make it 187.10.
  - If a card is on several layouts, the search can now and then miss the approved plan's own runs, and charge for a change that they would have covered. Keeping those runs would mend that, but the next quote has to start from them too, so the order would have to store its plan.
- **Is an invisible joiner or variation selector a change?** We say yes, since it can reshape a letter, and we don't know the typeface. So one that's pasted by mistake costs a reprint, and the report shows two texts that look the same. The alternative is to refuse such a change until it's confirmed.
- **Will other projects call the library?** We assume not. It's a folder of this program, which `stet add` doesn't accept. Making it a package would move the files and the command.

## Rules that must always hold
1. We pay for a plate again only if something that it prints has changed.
2. We pay for a plate once, however many of the changes that we sent together touch it.
3. Our finished cards that are still correct count toward the order.
4. The planned sheets give us at least as many of every card as we ordered, after spoilage.
5. No card with an old word or an old color is counted, and no outdated plate is used.
6. Changes that leave every card as it was cost nothing, and no price is below zero.
7. We're quoted for the changes that we asked for, and no others.
8. A plan has no sheet or pass that it could do without, and never costs more than ignoring the stacks would. It leaves a stack out only if starting with that stack would save nothing.

## Other rules
- Where changes that are submitted together overlap, the last one wins. A recoloring's `from` always means the approved ink, so two inks can be swapped.
- A change that names no phrase or line of the order is refused, along with the rest of its submission.
- New text isn't a change if it differs only in the space around it or at the end of a line, in its line endings, or in how an accent is encoded. Nor do soft hyphens and zero-width spaces count, and a no-break space is a space. So to move a line break, type it.
- Direction marks count only in a text that has something right-to-left. Joiners and variation selectors always count, since they can reshape a letter.
- Text that has only spaces and invisible characters is blank.
- Two spellings of one ink, such as "Navy" and "navy", are refused, even if they differ only in spacing or by an invisible character. That includes an ink that only a retired plate or a stack still names.
- Printed or finished work is refused unless its plates are listed, as on hand or as retired.
- A layout has one plate for each ink, and never borrows another layout's. So a plate that gains or loses a line is spoiled, and so is a card on a stack if its line joins a pass that has already been run. Nothing is overprinted.
- A spoiled plate is never used again, even for the cards that it's still right for, and is remade only if the plan needs it.
- Once a change is accepted, the work that it spoiled is gone, even if a later submission takes the change back.
- A reprint skips the passes that none of the lacking cards need.
- Runs that use the same plate share one setup charge, but each has its own spoilage allowance.
- Spare cards, such as those printed beside a reprinted one, earn no credit. Cutting isn't charged.
- A JSON field that isn't known is refused, and so is an order whose totals outgrow 64 bits.
