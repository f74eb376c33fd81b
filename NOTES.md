# Notes

## Open questions
- **Does a new color need a new plate?** A plate has no color of its own, so we say no, as long as all of its lines move to one ink that gains nothing else. The sheets that it printed are still spoiled.
- **Is the unfinished work already paid for?** We say yes. A change costs what it takes to finish the changed order, less what it would have taken to finish the approved one.
- **Does a change that saves work earn a refund?** We say no. Its price is zero, and the quote shows both costs, so the studio can offer one.

## Rules that must always hold
1. We pay for a plate again only if something that it prints has changed.
2. We pay for a plate once, however many of the changes that we sent together touch it.
3. Our finished cards that are still correct count toward the order.
4. The planned sheets give us at least as many of every card as we ordered, after spoilage.
5. No card with an old word or an old color is counted, and no outdated plate is used.
6. Changes that leave every card as it was cost nothing, and no price is below zero.
