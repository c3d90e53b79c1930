# Closing the Polling Place

A command that squares poll workers' hand counts with the check-in and scanner totals, one ballot style at a time. It prints a reconciliation sheet, the simplest combinations of up to three known mistakes that would explain each gap, and the piles to recount first.

## Running it
```sh
stet build -o tmp/closing
tmp/closing examples/rules.txt examples/counts.txt
```
The election office supplies the first file, since no equation or mistake is built in, and the poll workers write the second. Among the figures and the working, the sheet says:
```text
STYLE 101: NOT BALANCED
  ...
  Possible explanations, likeliest first:
  1. UNCONFIRMED. This would leave no gap in style 101:
     - A jammed ballot fell into the box without being scanned (1 ballot)
       If so, 'scanned' in style 101 is 1 too low.
       Fits the notes: Scanner jammed
...
RESULT: NOT BALANCED. Gaps remain in styles 101, 102, 103.

PILES TO RECOUNT FIRST
  1. Ballot box, style 103
     Unconfirmed: Voted ballots were sorted into another style's pile
```
Recount, add a line such as `recount voted in 103: 37` to the counts, and run it again. A pile whose last two counts are equal is *agreed*, and isn't listed again. If gaps remain and no pile is left to list, the sheet says `NO PILE LEFT TO RECOUNT. Report any gap that remains.`

If an explanation says that a ballot is in the wrong pile, look through the piles for the stray ballot, even those that are agreed. Counting again won't find it.

If no pile of a style is left under suspicion, the others in its failing equations are listed, beginning with any where an error alone could explain the gaps.

Each style shows its first five explanations, and `--all` shows the rest. Even then, a longer explanation is left out unless the notes fit it better than every shorter one, so what really happened may not be listed.

For the office's ballot statement, `--totals` adds a section after the last style's, with each figure's last counts added up over all the styles:
```text
ALL STYLES: NOT BALANCED
  received     800  record      Ballots received
  ...
  Supply: holds
      475 = received 800 - unused 325
      475 = voted 459 + emergency 4 + provisional 7 + spoiled 4 + walkout 1
    Warning: the sums agree, but gaps remain in styles 102, 103.
```
A row ends with `(recounted)` if that figure was recounted in any style. In a sum, one style's surplus can hide another's shortage. So the heading says BALANCED only if every style balances, and an equation that holds of the sums but not in every style gets that warning. An `OFF BY` here is the difference of the sums. If that equation has a surplus in one style and a shortage in another, a warning names every style in which it fails, and adds up their own gaps:
```text
    Warning: gaps partly cancel. Those in styles A, B add up to 4.
```
Gaps that all go the same way get no warning.

It exits with 0 if the sheet balances, 1 if it doesn't, 2 if a file or an option is wrong, and 3 if the sheet couldn't be printed in full.

## The two files
Each line is `key: value`. Blank lines, and lines that begin with `#`, are skipped. Names, and words such as `all`, match whatever their case. The two samples below work together, and examples/ has a fuller pair. None of them is any jurisdiction's official procedure.

A style's name matches as if its invisible characters hadn't been typed, in the rules' list, the counts, notes and recounts. Those are the ones that Unicode calls default ignorable, such as a zero-width space or a soft hyphen. The sheet keeps the counts' spelling. This has limits:
- A character that the sheet prints as U+FFFD (�), such as a direction mark, is still part of the name.
- Case follows Unicode's default rules and not Turkish ones, so `Işık` and `IŞIK` are two styles.
- Invisible characters aren't ignored in a figure's name.

### Rules
```text
style: 101

total checkins: Voters checked in
total scanned: Scanner total
pile voted: Ballot box
incident walkout: Voter left with a ballot
incident jam: Scanner jammed

equation Voters: checkins - walkout = scanned
equation Scanner: scanned = voted

mistake: A jammed ballot was scanned twice
  too high: scanned
  ballots: 1, 2
  fits note: jam
  recount: voted
```
The `style` lines list the polling place's styles, and can stand anywhere but inside a mistake. If there are any, the counts must have exactly those, in any order. With none, a style that's left out of the counts isn't missed.

A `pile` is counted by hand, a `total` is read from a record or a machine, and an `incident` is the number of ballots in a style's notes of that kind. Declare each before it's used. Its name is one word of letters, digits and `_`, and may have combining marks after the first character. An `equation` adds and subtracts them, and has to hold in every style. Every pile and total has to be in an equation, but an incident needn't be.

A `mistake` needs `too high` or `too low`, and its other lines are optional. Lists are separated by commas.

| Line | What it gives |
|-|-|
| `too high`, `too low` | The figures that the mistake leaves wrong |
| `too high in other style`, `too low in other style` | The same for a second style, as when a ballot is put in the wrong pile. A mistake that does the same to both styles is offered only one way round |
| `ballots` | How many ballots it can involve, or 1 if it's left out. In a mistake within one style, `all voted` means as many as the last count of `voted` |
| `fits note` | The incident that makes it likelier |
| `recount` | Piles that would show it, besides those that it leaves wrong |
| `survives recount` | `yes` if a recount could make the mistake again, as with a missed pack. With `no`, which is the default, it's ruled out wherever it would leave an agreed pile wrong |

An office should mark every sorting mistake with `survives recount: yes`, as the example rules do for a voted ballot in another style's pile and a spoiled one among the unused. The stray ballot is still there at a recount, so without that line the counts agree and the true explanation is ruled out.

In a `ballots` line, a comma with a digit directly before it and exactly three digits directly after it is refused, since `1,250` or `50,100` could be one number or two. Write `1250` or `1, 250`. `1,2,10` is a list.

### Counts
```text
place: Riverside School

style: 101
checkins: 312
scanned: 312
voted: 310

recount voted in 101: 311
recount voted in 101: 311

note: 1 walkout in 101: left at 2:15 pm
note: 1 jam
remark: The power was off from 4:05 to 4:20 pm.
```
Each `style` needs every pile and total, in digits alone. A `note` has a number of ballots and an incident, then `in STYLE` if the style is known, and then any details after a colon. It has to name its style if the incident is in an equation. Any other note can't close a gap, and only moves the explanations that it fits up the list. `place` and `remark` are optional, and are only printed.

A `recount` is a new count of a pile, or a new reading of a total. Leave the first count as it is. Recounts can stand anywhere, and follow the first count in the file's order. The last count is the one that's used everywhere. Its row ends with `(recounted)`, and the sheet gives the whole trail:
```text
RECOUNTS
  - Ballot box, style 101: 310, then 311, then 311 (agreed)
```
A total is never agreed, since a wrong tape reads the same twice.

## Limits
- A count, or a style's notes of one incident, can be at most 999,999,999. A sum under ALL STYLES can be larger, and is shown in full.
- An equation has no constants, and a figure appears in it at most once.
- Separate explanations may rely on the same note. One jam that names no style can be offered as support in several styles, though it happened in only one.

## What's proved, and what isn't
**Proved:**
- **The counts are the ones that you entered.** If a first count is missing, repeated or not a number, there's no sheet. Every recount is kept, in the file's order, and the last count is the one that's used. An incident's figure is the sum of the style's notes of it.
- **No listed style is forgotten.** If the rules list any styles, there's a sheet only if the counts have every one of them and no other.
- **Every pile and total on a sheet is in at least one equation.**
- **The sheet has the last counts and true verdicts.** Each equation's "holds" or "OFF BY" line has the right gap. A style's heading says BALANCED just when all its equations hold, and the result says so just when every style balances. Neither another style's surplus nor an explanation has any say in these.
- **With `--totals`, the sums are exact.** Each figure is the sum of the styles' last counts, and each "holds" or "OFF BY" line is true of those sums. The heading says BALANCED just when every style balances. A warning follows each equation that has a surplus in one style and a shortage in another, which includes each "holds" whose equation fails in some style.
- **Every explanation is labeled as unconfirmed.** So is each pile or record that's listed because of one, or because an error there alone could explain the gaps.
- **No agreed pile is chosen for a recount.** Each style with gaps gets something to recount, unless every pile in its failing equations is agreed. That the sheet names the piles that were chosen is only tested.
- **You aren't told to stop while a failing equation has a pile that isn't agreed.** If gaps remain and there's no pile to list, the sheet says NO PILE LEFT TO RECOUNT.
- **One sheet is all that's printed, and the exit code follows it:** 0 if every style balances, and 1 otherwise. If a file is refused or the output is lost, it's 2 or 3.
- **The check on explanations is exact.** It accepts just those that are one to three known mistakes of at least one ballot each, close every equation of every style that they name, leave no figure below zero, and have no mistake that an agreed pile rules out. A mistake that does the same to both styles is accepted only with the earlier style first.

**Where the proofs stop:**
- They take some of the reading on trust: how a file is split into lines, which lines are recounts, how names are matched, and that every note, equation and mistake is read as it was written.
- They show that the sheet has those counts, verdicts and labels, in order. They don't say what else is on it.
- They don't rule out a crash, or a good file being refused.

**Checked on every run:** each explanation goes through that check before it reaches the sheet. If one failed, the program would stop without printing a sheet. The runtime also lets the program read only its two files, and write to none.

**Only tested:**
- Reading the rest of the rules file, each note and the names in a recount, splitting a file into lines, matching names (tried with every invisible character), which problem a refusal names, and that a valid file is accepted.
- The rest of the sheet: that it has no second verdict, shows every earlier count and which piles are agreed, names the right piles to recount, names a mistake only after its label, and has the right working, notes and words for each explanation. The tests read back the sheets of made-up rules and counts, and undo each printed explanation to see that it balances.
- That `--totals` adds its section and changes nothing else on the sheet, and that the section isn't there without it. Also that section's working, its `(recounted)` marks, a warning's words, styles and number, and that there's no needless warning.
- That the search misses no explanation that it should offer (NOTES.md says which), even where a mistake has only one way round or others are ruled out, that it repeats none, and their order. It's compared with a model that tries every combination, and has to explain days with planted mistakes.
- Which other piles and records are listed, their order, and whether an error in one alone could explain the gaps. These are compared with a plain model.

## Speed
With the example rules, 1,000 styles with 100 small slips take under a tenth of a second, and 3,000 styles with 200 take up to 2 seconds. Styles that balance and are in no explanation add little, even with recounts, a note in each, and rules that let ballots stray between them: a few slips among 3,000 such styles take about a tenth of a second.

The slow case is a style with a great many explanations, since all are found and counted even if only five are shown. If one style could have traded ballots with any three of 100 others, that takes 2 seconds. With 300 others there are over four million explanations, which take about 50 seconds and 1.6 GB.
