# Notes

## Open questions
None.

## Rules that must always hold
1. We pay for a plate again only if something that it prints has changed.
2. We pay for a plate once, however many of the changes that we sent together touch it.
3. Our finished cards that are still correct count toward the order.
4. The planned sheets give us at least as many of every card as we ordered, after spoilage.
5. No card with an old word or an old color is counted, and no outdated plate is used.
6. Changes that leave every card and its number as they were cost nothing, and no price is below zero.
7. We're quoted for the changes that we asked for, and no others.
8. A plan has no sheet or pass that it could do without, and never costs more than ignoring the stacks would. It leaves a stack out only if starting with that stack would save nothing.
9. If the approved runs still finish our changed order, we never pay more for press work than sticking to them would cost. The handling fee comes on top. Such a plan still gives us every card, with no sheet or pass to spare.
10. Ordering fewer never costs us more than the same changes would with those cards left at their approved numbers. That means all of them together, so lowering two cards can cost more than lowering one.
11. Numbers and layouts change only as we ask, and a recount spoils no plate, sheet or card.
12. A new card is never counted from a sheet that lacks any of its words.
13. We never pay the handling fee more than once for changes that we send together.
14. The fee never changes which plates are made or which sheets are printed.
15. A corrected letter is never dropped, and text that differs only in the spaces that end its lines, in which line breaks it uses, or by a no-break space for a space costs nothing.
16. Extra cards that the approved runs yield add nothing to our press work, if the plan for our other changes yields them too. That holds for one card or several, and the other changes may include recounts. If we raise more than four cards within what the approved runs yield, it holds only for all of those together.
17. We never pay for a layout's runs when cutting the stacks would do instead. That means leaving out the runs on any one layout, and cutting every stack that then has no pass. It holds for the approved plan too.
18. A submission that only orders fewer pays no handling fee.

## Other rules
- Unfinished work is already paid for. A change costs what it takes to finish the changed order, less what it would have taken to finish the approved one.
- The order's handling fee is added to that, so saved work isn't set against it. It's no part of the cost to finish, or of what's already in the approved price, and the revised order keeps it.
- The fee is charged if a card's words or colors change, or a number is raised. Otherwise rules 6 and 18 leave it out. A new card counts as one that was blank and at 0, so it pays the fee unless it still is.
- Saved work earns no refund, and isn't carried forward, so a later change that brings the work back pays for it.
- Apart from rules 9, 10, 16 and 17, a plan needn't be the cheapest. One run on each paper is enough.
- The approved runs are those of the plan for the unchanged order, with the same paper and sheets, less any pass whose plate would now print nothing. They cost what they would now, with any plates that they lack. They're cut down, and replace the fresh plan only if they're then cheaper. Rule 8 holds for them too, so they gain any stack that is now worth starting with.
- If numbers are lowered, the same changes are also planned at the approved numbers. That plan is cut down, and used only if it's then cheaper.
- The plan that these steps choose stays as it is if it keeps rules 10, 16 and 17, even where mending a plan that it beat would save more. If it has to be mended, the fresh plan replaces it unless it's then the cheaper.
- Where stacks are cut in place of a layout's runs, the other runs are cut down first, and the stacks that the order lists first are used first. The plan then gives its stacks as the order lists them, ahead of any blank paper, though rule 8 may still put another stack first.
- An approved pass doesn't follow its plate into a new ink. So after a whole ink is replaced, the approved runs don't finish the order, and it's planned afresh.
- Rule 8 compares a plan with a fresh one for the same changed order, and starting with a stack sizes every run anew. It doesn't cover only trimming the other runs, or the approved runs that an order with no stacks would have had.
- Extra cards that the approved runs already yield cost only the handling fee. For rule 16, those runs yield what they would of the unchanged order, along with its finished cards.
- Ordering fewer earns no refund, but what it saves is set against the press work of the changes that are sent with it.
- A recount to the approved number is no change. Correct finished cards beyond the new number stay on record, and at 0 a card stays on its layouts and plates.
- A new card on an existing layout spoils the plate of each ink that it prints. A stack that has had a pass in one of those inks can't give it, and lists it in `spoiled_cards`. Other stacks can, and no other card is spoiled.
- An add may use the phrases and layout of an earlier add in its list. Other changes can name only what the approved order has. A rewording reaches a new card wherever it comes in the list, but a recoloring doesn't.
- New cards, phrases and layouts come last in the revised order.
- Under Changes, a new card's lines follow the others, as lines that were `nothing`. Then comes a line for each card whose number changed, in the order of the cards. A new card goes from 0, so one that's added at 0 has no such line.
- A plate is reused in a new ink, as long as all of its lines move to one ink that gains nothing else. That holds even if a new card prints in its old ink, which then needs another plate. The sheets that it printed are still spoiled.
- Where changes that are submitted together overlap, the last one wins. A recoloring's `from` always means the approved ink, so two inks can be swapped.
- A change that names no card, phrase or line of the order is refused, along with the rest of its submission. So is an add with a card, phrase or layout whose name is taken, an unknown phrase, an unknown layout and no prices, or just one price. So is any number, price or ink that an order couldn't hold. Where a name is at fault, the message gives it.
- New text isn't a change if it differs only in spaces of any kind around it or at the end of a line, in which line breaks it uses, or in how an accent, a kana mark or a Hangul syllable is encoded. Nor do soft hyphens and zero-width spaces count. So to move a line break, type it.
- LF, CR, CR LF, U+000B, U+000C, U+0085, U+2028 and U+2029 are all the same line break. A new break is a change.
- A CJK compatibility ideograph is a different letter from its usual form. The report and the revised order keep it as typed.
- Direction marks count only in a text that has something right-to-left. Joiners and variation selectors always count, since they can reshape a letter.
- In the old and new texts that the report quotes, every invisible character (Unicode's default ignorable ones) is a JSON escape in lower case, such as `\u200d`, or a surrogate pair beyond U+FFFF. `--show json` and `--show revised` keep the characters themselves.
- Text that has only spaces and invisible characters is blank.
- Two spellings of one ink, such as "Navy" and "navy", are refused. Spaces in a name don't count at all, so "PMS 871" and "PMS871" are two spellings. Nor do invisible characters, or which form a kanji takes, since the name isn't printed. That includes an ink that only a retired plate or a stack still names.
- Printed or finished work is refused unless its plates are listed, as on hand or as retired.
- A layout has one plate for each ink, and never borrows another layout's. So a plate that gains or loses a line is spoiled, and so is a card on a stack if its line joins a pass that has already been run. Nothing is overprinted.
- A spoiled plate is never used again, even for the cards that it's still right for, and is remade only if the plan needs it.
- Once a change is accepted, the work that it spoiled is gone, even if a later submission takes the change back.
- A reprint skips the passes that none of the lacking cards need.
- Runs that use the same plate share one setup charge, but each has its own spoilage allowance.
- Extra cards, such as those printed beside a reprinted one, earn no credit. Cutting isn't charged.
- A JSON field that isn't known is refused, and so is an order whose totals outgrow 64 bits.
- The library stays a folder of this program, and isn't a package.
