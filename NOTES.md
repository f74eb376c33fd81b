# Notes

README.md explains the words that are used here.

## Open questions
None.

## Rules that must always hold
These are in the couple's voice.

1. We're quoted for the changes that we asked for, and no others. Numbers and layouts change only as we ask, and a recount spoils no plate, sheet or card.
2. A corrected letter is never dropped. Text that differs only in the spaces that end its lines, in which line breaks it uses, or by a no-break space for a space costs nothing.
3. We pay for a plate again only if something that it prints has changed, and only once, however many of the changes that we sent together touch it.
4. Our finished cards that are still correct count toward the order. No card with an old word, an old color or a missing word is counted, and no outdated plate is used.
5. The planned sheets give us at least as many of every card as we ordered, after spoilage.
6. A plan has no sheet or pass that it could do without. It never costs more than a fresh plan that ignores the stacks, and leaves a stack out only if starting with that stack, and sizing every run anew, would save nothing.
7. Changes that leave every card and its number as they were cost nothing, and no price is below zero.
8. If the approved runs still finish our revised order, we never pay more for press work than sticking to them would cost.
9. Ordering fewer never costs us more than the same changes would with all of those cards left at their approved numbers.
10. Extra cards that the approved runs yield of the unchanged order, along with its finished cards, add nothing to our press work if the plan for our other changes yields them too. The other changes may include recounts. That holds for any choice of up to four cards, and for more only all together.
11. We never pay for a layout's runs when cutting the stacks would do instead, and nor does the approved plan.
12. We pay the handling fee at most once for a submission, on top of the press work, and not at all if we only order fewer. It never changes which plates are made or which sheets are printed.

## Other rules

### Prices
- Saved work earns no refund. It's set against the press work of the changes that are sent with it, but not against the fee. It isn't carried forward, so a later change that brings the work back pays for it.
- Cutting isn't charged, and extra cards earn no credit.
- Runs that share a plate's setup each have their own spoilage allowance.

### Which plan is quoted
- The approved runs, and the runs for the same changes without the lowered numbers or the extra cards, replace the search's plan only if they're cheaper once they're trimmed. They then gain any stack that is worth starting with.
- The plan that this chooses is quoted if it keeps rules 9, 10 and 11, even where a plan that it beat would save more once its stacks were cut. If it has to be changed to keep them, the fresh plan replaces it unless it's then the cheaper.
- Where stacks are cut in place of a layout's runs, the other runs are trimmed first, and the stacks that the order lists first are used first. The plan then gives its stacks as the order lists them, ahead of any blank paper, though rule 6 may still put another stack first.

### What a change spoils
- A layout has one plate for each ink, and never borrows another layout's. So a plate that gains or loses a line is spoiled, and so is a card on a stack if its line joins a pass that has already been run. Nothing is overprinted.
- So a stack can't give a new card if it has had a pass in one of that card's inks, and lists it in `spoiled_cards`. Other stacks can, and no other card is spoiled.
- A plate is reused in a new ink, as long as all of its lines move to one ink that gains nothing else. That holds even if a new card prints in its old ink, which then needs another plate. The sheets that it printed are still spoiled.
- A spoiled plate is never used again, even for the cards that it's still right for, and is remade only if the plan needs it.
- Once a change is accepted, the work that it spoiled is gone, even if a later submission takes the change back.
- Correct finished cards beyond a lowered number stay on record, and at 0 a card stays on its layouts and plates.

### Changes that are sent together
- A recoloring's `from` always means the approved ink, so two inks can be swapped.
- A rewording reaches a new card wherever it comes in the list, but a recoloring doesn't.

### Text
- Besides what rule 2 lists, new text isn't a change if it differs only in spaces of any kind around it, or in how an accent, a kana mark or a Hangul syllable is encoded. Nor do soft hyphens and zero-width spaces count.
- LF, CR, CR LF, U+000B, U+000C, U+0085, U+2028 and U+2029 are all the same line break. A new break is a change, so to move one, type it.
- A CJK compatibility ideograph is a different letter from its usual form. The report and the revised order keep it as typed.
- Direction marks count only in a text that has something right-to-left. Joiners and variation selectors always count, since they can reshape a letter.
- Text that has only spaces and invisible characters is blank.

### What's refused
- A change that names no card, phrase or line of the order is refused, along with the rest of its submission. So is an add with a card, phrase or layout whose name is taken, an unknown phrase, an unknown layout and no prices, or just one price. So is any number, price or ink that an order couldn't hold. Where a name is at fault, the message gives it.
- Two spellings of one ink, such as "Navy" and "navy", or "PMS 871" and "PMS871", are refused. Neither invisible characters nor the form that a kanji takes makes another ink, since the name isn't printed. That includes an ink that only a retired plate or a stack still names.
- Printed or finished work is refused unless its plates are listed, as on hand or as retired.
- A JSON field that isn't known is refused, and so is an order whose totals outgrow 64 bits.

### The report
- Under Changes, a new card's lines follow the others, as lines that were `nothing`. Then comes a line for each card whose number changed, in the order of the cards. A new card goes from 0, so one that's added at 0 has no such line.
- The invisible characters that the report escapes are Unicode's default ignorable ones. The escapes are in lower case, with a surrogate pair beyond U+FFFF. `--show json` and `--show revised` keep the characters themselves.
