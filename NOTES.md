# Notes

## Open questions about the spec
- **Is the limit of three mistakes for each explanation, or for the whole polling place?** It's taken to be for each explanation, so four styles that are each off by one all get suggestions, and one hopeless style doesn't hide the others'.
- **Which equations are "affected"?** All the equations of every style that an explanation names. It never closes half of a style, but it may leave other styles' gaps to other explanations.
- **Do mistakes explain a gap if a count would then have been below zero?** No, since that can't have happened. It's the only exception to rule 5.
- **Who supplies the equations and the known mistakes?** The election office, in a rules file. None are built in, and the example isn't any jurisdiction's official procedure.
- **Does an incident note close a gap?** Only where the office's equation names that incident, and then the sheet shows it as a term. Otherwise a note only moves the explanations that it fits up the list.
- **Should `--all` list longer explanations when a shorter one fits?** It doesn't, unless they have fewer mistakes without a note, since there can be hundreds. So two slips can look like one. With the example rules, a box that's overcounted by one and a ballot overlooked in the emergency bin are explained only as a jam, and the bin isn't listed to recount until the box's count is corrected.
- **Does the sheet have to say how many more explanations there are?** It does, so it finds them all, which can take a minute or more if there are millions (see Speed in README.md). If "there are more" is enough, the search could be made to stop early.
- **Should a pile or a total that's in no equation be refused?** It isn't. It's printed and never checked, so if the office leaves out an equation, the sheet can say BALANCED whatever that figure is.
- **Should the office list the polling place's styles?** It doesn't, so a style that's left out of the counts altogether isn't missed, and the others can balance without it.

## Rules that must always hold
1. The sheet shows my counts as I entered them. Nothing is changed to make it balance.
2. The sheet says "balanced" only if every equation holds in every style. A surplus in one style never cancels a shortage in another, and an explanation never makes the sheet balance.
3. Every explanation is labeled as unconfirmed.
4. An explanation is one to three known mistakes, each of at least one ballot. It closes every equation of every style that it names, exactly, and leaves no figure below zero.
5. If up to three known mistakes would explain a style's gaps, I'm given an explanation.
6. A count that I left out, entered twice or didn't write as a number is refused. It's never taken as zero.

## Other rules
- The same mistake may appear more than once in an explanation, and counts toward the three each time.
- An explanation's mistakes count together, so one may make a figure too high by more than was entered if another leaves it too low.
- A longer explanation is offered only if it has fewer mistakes without a note than every shorter one, even with `--all`.
- Explanations are ordered by the fewest mistakes without a note, then the fewest mistakes, then the most styles settled, and then the order of the rules file.
- A noted ballot supports one mistake within an explanation. Separate explanations may each rely on the same note.
- A note without `in STYLE` belongs to no style, wherever it stands in the file, and can support a mistake in any. Repeated notes add up.
- The piles to recount come from the explanations that are shown: those of every style's first explanation, then those of the second ones, and so on, with the smaller pile first in a tie. If they suspect no pile of a style that has gaps, the piles in its failing equations are listed last.
- Records to check are listed in the same way, but those in the failing equations only if the style has no explanation.
- A style's heading and an equation's "holds" or "OFF BY" line are never wrapped. A place with a colon in it is printed after `Place:`, so that it can't pass for a verdict.
- The sheet says how far off a figure would be, and never prints a corrected count.
- A line ends with LF, CR LF, a lone CR, or any other line break that Unicode has, such as those in text pasted from a word processor.
- A count, or a style's notes of one incident, can be at most 999,999,999.
- A figure appears at most once in an equation, and an equation has no constants.
- Rules with no equation, and counts with no style, are refused. The first problem in a file is reported, and no sheet is printed.
