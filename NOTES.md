# Notes

## Rules that must always hold
1. The sheet shows every count and recount as I entered it. Nothing is changed to make it balance: the verdict rests on each figure's last count, never on whichever fits best.
2. The sheet says "balanced" only if every equation holds in every style. A surplus in one style never cancels a shortage in another, and an explanation never makes the sheet balance.
3. Every explanation is labeled as unconfirmed.
4. An explanation is one to three known mistakes, each of at least one ballot, and none of them ruled out. Together they close every equation of every style that they name, exactly, and leave no figure below zero.
5. If there's such an explanation of a style's gaps, I'm given at least one.
6. A first count that I left out or entered twice is refused, and so is any count that I didn't write as a number. It's never taken as zero, and a recount doesn't stand in for it.
7. If the office lists the styles, I get a sheet only when my counts have every one of them and no other.
8. Every pile and total on a sheet is in at least one equation.
9. A mistake that does the same to both styles is offered one way round, never both and never neither.
10. I'm never sent back to an agreed pile, and I'm told that none is left only when every pile in a failing equation is agreed.
11. `--totals` only adds ALL STYLES: the rest of the sheet and the exit code don't depend on it. Each figure there is exactly the sum of that figure in the styles' tables.
12. Under ALL STYLES, an equation gets a warning exactly when a surplus in one style cancels a shortage in another, wholly or in part.
13. An invisible character never makes one style into two. README.md says which those are.

## Other rules
These are the ones that neither SPEC.md nor README.md gives.

### Reading the files
- A line ends with LF, CR LF, a lone CR, or any other line break that Unicode has, such as those in text pasted from a word processor.
- A style's name is written alike in both files. One that's empty, has a colon or comes twice in a file is refused.
- A note without `in STYLE` belongs to no style, wherever it stands in the file.
- A refusal names one problem, and no sheet is printed. The rules are read before the counts, and in either file a line without a colon is reported first. The other problems come in this order, and of two of a kind, the earlier is named:
  - In the rules: a bad declaration, then having no equation, then a pile or a total that's in no equation, with the line that declares it.
  - In the counts: a bad line other than a note or a recount (such as an unlisted style, with its name and line), then a missing first count, then a missing style (in the rules' order), then a bad note or recount, then having no style.

### Which explanations are offered
- The limit of three mistakes is for each explanation, not for the whole polling place, and an explanation may leave the gaps of styles that it doesn't name. So four styles that are each off by one all get suggestions, and one hopeless style doesn't hide the others'.
- The same mistake may appear more than once in an explanation, and counts toward the three each time.
- One mistake may make a figure too high by more than was entered, if another in the explanation leaves it too low.
- An agreed pile in either of a mistake's styles can rule it out, even if another mistake would offset it. A pile that's only on its `recount` line can't. An explanation with a ruled-out mistake isn't counted, and hides no longer one.
- A mistake does the same to both styles if it leaves the same figures too high, and the same too low, in whatever order they're written. It's shown and counted with the style that's earlier in the counts first, in longer explanations too.
- A noted ballot supports one mistake within an explanation. That has to be a mistake in the note's style, or in any style if the note names none.
- A longer explanation is offered only if it has fewer mistakes without a note than every shorter one.
- Explanations are ordered by the fewest mistakes without a note, then the fewest mistakes, then the most styles settled, and then the order of the rules file.

### Which piles and records are listed
- The piles to recount come from the explanations that are shown: those of every style's first explanation, then those of the second ones, and so on, with the smaller pile first in a tie. If that leaves a style that has gaps with no pile to recount, the other piles in its failing equations are listed last.
- Among those last entries, of all styles together, a figure comes first if some other count of it would make every equation of its style hold. That count has to be zero or more, and has no upper limit. Within each group, the figure in the most failing equations comes first, and then the smaller one.
- Records to check are listed in the same way, but those in the failing equations only if the style has no explanation.

### The sheet's words
- If any pile on the sheet is agreed, in whichever style, a style with no explanation says that nothing "fits these gaps and the recounts".
- The sheet can say that no pile is left to recount before any recount, if the failing equations have no pile.
- A style's heading and an equation's "holds" or "OFF BY" line are never wrapped. A place with a colon in it is printed after `Place:`, so that it can't pass for a verdict.
- The sheet says how far off a figure would be, and never prints a corrected count.
