# Notes

## Open questions about the spec
None.

## Rules that must always hold
1. The sheet shows every count and recount as I entered it. Nothing is changed to make it balance: the verdict rests on each figure's last count, never on whichever fits best.
2. The sheet says "balanced" only if every equation holds in every style. A surplus in one style never cancels a shortage in another, and an explanation never makes the sheet balance.
3. Every explanation is labeled as unconfirmed.
4. An explanation is one to three known mistakes, each of at least one ballot. It closes every equation of every style that it names, exactly, and leaves no figure below zero. None of its mistakes is ruled out.
5. If up to three known mistakes that aren't ruled out would explain a style's gaps, I'm given an explanation.
6. A first count that I left out or entered twice is refused, and so is any count that I didn't write as a number. It's never taken as zero, and a recount doesn't stand in for it.
7. If the office lists the styles, I get a sheet only when my counts have every one of them and no other.
8. Every pile and total on a sheet is in at least one equation.
9. A mistake that does the same to both styles is offered one way round, never both and never neither.
10. I'm never sent back to an agreed pile, and I'm told that none is left only when every pile in a failing equation is agreed.
11. Each figure under ALL STYLES is exactly the sum of that figure in the styles' tables.
12. The rest of the sheet, and the exit code, are the same with `--totals` as without it.
13. Under ALL STYLES, an equation gets a warning exactly when a surplus in one style cancels a shortage in another, wholly or in part.
14. An invisible character never makes one style into two. README.md says which those are.
15. No explanation is lost or moved to save time.

## Other rules
- The election office supplies the equations and the known mistakes, in a rules file. None are built in.
- A figure's last count is its last recount in the file, even one that stands above the first count. A pile is agreed if its last two counts are equal. A total never is.
- A mistake is ruled out wherever it would leave an agreed pile too high or too low, in either of its styles, even if another mistake would offset it. One that survives a recount never is, and a pile that's only on its `recount` line doesn't rule it out. An explanation with a ruled-out mistake isn't counted, and hides no longer one.
- If any pile on the sheet is agreed, in whichever style, a style with no explanation says that nothing "fits these gaps and the recounts".
- The limit of three mistakes is for each explanation, not for the whole polling place. So four styles that are each off by one all get suggestions, and one hopeless style doesn't hide the others'.
- The "affected" equations are all those of every style that an explanation names. It may leave other styles' gaps to other explanations.
- Mistakes don't explain a gap if a count would then have been below zero. That's the only exception to rule 5.
- An incident note closes a gap only where the office's equation names that incident, and then the sheet shows it as a term. Otherwise it only moves the explanations that it fits up the list.
- The sheet says how many more explanations there are, even where counting them is slow.
- The same mistake may appear more than once in an explanation, and counts toward the three each time.
- A mistake does the same to both styles if it leaves the same figures too high, and the same too low, in whatever order they're written. It's shown and counted with the style that's earlier in the counts first, in longer explanations too.
- An explanation's mistakes count together, so one may make a figure too high by more than was entered if another leaves it too low.
- A longer explanation is offered only if it has fewer mistakes without a note than every shorter one, even with `--all`. So two slips can look like one.
- Explanations are ordered by the fewest mistakes without a note, then the fewest mistakes, then the most styles settled, and then the order of the rules file.
- A noted ballot supports one mistake within an explanation. Separate explanations may each rely on the same note.
- A note without `in STYLE` belongs to no style, wherever it stands in the file, and can support a mistake in any. Repeated notes add up.
- The piles to recount come from the explanations that are shown: those of every style's first explanation, then those of the second ones, and so on, with the smaller pile first in a tie. An agreed pile is left out, even if its mistake survives a recount. If that leaves a style that has gaps with no suspected pile, the other piles in its failing equations are listed last.
- Among those last entries, of all styles together, a figure comes first if some other count of it would make every equation of its style hold. That count has to be zero or more, and has no upper limit. Within each group, the figure in the most failing equations comes first, and then the smaller one.
- If gaps remain and no pile is listed, the sheet says that none is left to recount. It does so with no recounts too, if the failing equations have no pile.
- Records to check are listed in the same way, but those in the failing equations only if the style has no explanation.
- A style's heading and an equation's "holds" or "OFF BY" line are never wrapped. A place with a colon in it is printed after `Place:`, so that it can't pass for a verdict.
- The sheet says how far off a figure would be, and never prints a corrected count.
- A line ends with LF, CR LF, a lone CR, or any other line break that Unicode has, such as those in text pasted from a word processor.
- A count, or a style's notes of one incident, can be at most 999,999,999. A sum under ALL STYLES can be larger, and is shown in full.
- A figure appears at most once in an equation, and an equation has no constants.
- Rules with no equation, and counts with no style, are refused. The first problem in a file is reported, and no sheet is printed.
- A style's name is written and matched alike in both files, and one that's listed twice is refused. The sheet keeps the counts' order and spelling.
- An unlisted style is refused with its name and line. Of the missing ones, the first in the rules is named, ahead of any problem in the notes.
- Notes and recounts are read last, in the file's order. So a problem with a style or a first count is reported ahead of theirs.
- Of the piles and totals that are in no equation, the first is named, with the line that declares it. Any other problem in the rules is reported ahead of that.
