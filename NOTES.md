# Notes

## Open questions about the spec
- **Is the limit of three mistakes for each explanation, or for the whole polling place?** It's taken to be for each explanation, so four styles that are each off by one all get suggestions, and one hopeless style doesn't hide the others'.
- **Which equations are "affected"?** All the equations of every style that an explanation names. It never closes half of a style, but it may leave other styles' gaps to other explanations.
- **Who supplies the equations and the known mistakes?** The election office, in a rules file. None are built in, and the example isn't any jurisdiction's official procedure.
- **Does an incident note close a gap?** Only where the office's equation names that incident, and then the sheet shows it as a term. Otherwise a note only moves the explanations that it fits up the list.

## Rules that must always hold
1. The sheet shows my counts as I entered them. Nothing is changed to make it balance.
2. The sheet says "balanced" only if every equation holds in every style. A surplus in one style never cancels a shortage in another, and an explanation never makes the sheet balance.
3. Every explanation is labeled as unconfirmed.
4. An explanation is one to three known mistakes, and closes every equation of every style that it names, exactly.
5. If up to three known mistakes would explain a style's gaps, I'm given an explanation.
6. A count that I left out, mistyped or entered twice is refused. It's never taken as zero.
