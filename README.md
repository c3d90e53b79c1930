# Closing the Polling Place

When the polls close, poll workers count the paper ballots by hand, and their counts have to agree with the check-in list and the scanner. This command does that arithmetic and prints a reconciliation sheet. Where the figures disagree, it suggests up to three ordinary mistakes that together would explain it, and says which piles to recount first. It never changes a count, and it labels every suggestion as unconfirmed.

A *ballot style* is one version of the ballot, such as the one for a ward or a party. Each style is balanced by itself, against equations that the election office supplies. A *gap* is the difference between the two sides of an equation in one style: if the scanner read 312 ballots and the box holds 314, there's a gap of 2.

## One closing
Run these commands from the project's top folder. First, build the program.
```sh
stet build -o tmp/closing
```
The election office writes the rules, since none are built in. These ones say that the scanner's total has to equal the hand count of the ballot box, and give two mistakes that can upset that.
```sh
cat > tmp/rules.txt <<END
total scanned: Scanner total
pile voted: Ballot box
incident jam: Scanner jammed

equation Scanner: scanned = voted

mistake: The ballot box was overcounted
  too high: voted
  ballots: 1, 2

mistake: A jammed ballot fell into the box without being scanned
  too low: scanned
  ballots: 1, 2
  fits note: jam
END
```
The poll workers enter their counts, and ask for the sheet.
```sh
cat > tmp/counts.txt <<END
place: Riverside School

style: 101
scanned: 312
voted: 314
END
tmp/closing tmp/rules.txt tmp/counts.txt
```
```text
RECONCILIATION SHEET
Riverside School

STYLE 101: NOT BALANCED
  scanned  312  record      Scanner total
  voted    314  hand count  Ballot box

  Scanner: OFF BY 2
      312 = scanned 312
      314 = voted 314

  Possible explanations, likeliest first:
  1. UNCONFIRMED. This would leave no gap in style 101:
     - The ballot box was overcounted (2 ballots)
       If so, 'voted' in style 101 is 2 too high.
  2. UNCONFIRMED. This would leave no gap in style 101:
     - A jammed ballot fell into the box without being scanned (2 ballots)
       If so, 'scanned' in style 101 is 2 too low.
       Not covered by the notes: Scanner jammed

RESULT: NOT BALANCED. Gaps remain in style 101.

PILES TO RECOUNT FIRST
  1. Ballot box, style 101
     Unconfirmed: The ballot box was overcounted

RECORDS TO CHECK
  1. Scanner total, style 101
     Unconfirmed: A jammed ballot fell into the box without being scanned
```
Either mistake would explain the gap, so they count the box again, and this time find 312. They leave the first count as it is, add a line for the recount, and ask for the next sheet.
```sh
echo 'recount voted in 101: 312' >> tmp/counts.txt
tmp/closing tmp/rules.txt tmp/counts.txt
```
```text
RECONCILIATION SHEET
Riverside School

STYLE 101: BALANCED
  scanned  312  record      Scanner total
  voted    312  hand count  Ballot box (recounted)

  Scanner: holds
      312 = scanned 312
      312 = voted 312

RECOUNTS
  - Ballot box, style 101: 314, then 312

RESULT: BALANCED. Every equation holds in every style.
```

## Using the sheet
For a fuller day, with three styles and four equations, run `tmp/closing examples/rules.txt examples/counts.txt`. Neither example is any jurisdiction's official procedure.

The command exits with 0 if the sheet balances, 1 if it doesn't, 2 if a file or an option is wrong, and 3 if the sheet couldn't be printed in full.

### If a gap remains
Go on recounting the piles that the sheet lists. A pile whose last two counts are equal is *agreed*, and isn't listed again. A total is never agreed, since a wrong tape reads the same twice.

If no pile of a style is left under suspicion, the others in its failing equations are listed, beginning with any where an error alone could explain the gaps. If gaps remain and no pile is left to list, the sheet says `NO PILE LEFT TO RECOUNT. Report any gap that remains.`

If an explanation says that a ballot is in the wrong pile, look through the piles for the stray ballot, even those that are agreed. Counting again won't find it.

Each style shows its first five explanations, and says how many more there are. Add `--all` to see the rest.

### Adding up all the styles
For the office's ballot statement, `--totals` adds a section after the last style's, with each figure's last counts added up over all the styles. Here is part of it for the fuller day:
```text
ALL STYLES: NOT BALANCED
  received     800  record      Ballots received
  ...
  Supply: holds
      475 = received 800 - unused 325
      475 = voted 459 + emergency 4 + provisional 7 + spoiled 4 + walkout 1
    Warning: the sums agree, but gaps remain in styles 102, 103.
```
A row ends with `(recounted)` if that figure was recounted in any style. In a sum, one style's surplus can hide another's shortage. So the heading says BALANCED only if every style balances, and an equation that holds of the sums but not in every style gets that warning. An `OFF BY` here is the difference of the sums. If that equation has a surplus in one style and a shortage in another, a warning names every style in which it fails, and adds up their own gaps:
```text
    Warning: gaps partly cancel. Those in styles A, B add up to 4.
```
Gaps that all go the same way get no warning.

## The two files
Each line is `key: value`. Blank lines, and lines that begin with `#`, are skipped. Names, and words such as `all`, match whatever their case.

A style's name also matches as if its invisible characters hadn't been typed, in the rules' list, the counts, notes and recounts. Those are the ones that Unicode calls default ignorable, such as a zero-width space or a soft hyphen. The sheet keeps the counts' spelling of the styles, and their order.

### Rules
| A line such as | What it declares |
|-|-|
| `pile voted: Ballot box` | Ballots that are counted by hand |
| `total scanned: Scanner total` | A number that's read from a record or a machine |
| `incident jam: Scanner jammed` | The number of ballots in a style's notes of that kind |
| `equation Voters: checkins - walkout = scanned` | Two sides that have to be equal in every style |
| `mistake: The ballot box was overcounted` | A known mistake, which the lines below it describe |
| `style: 101` | One of the polling place's styles |

Piles, totals and incidents are the *figures*, which equations add and subtract. Declare each before it's used. Its name is one word of letters, digits and `_`, and may have combining marks after the first character. Every pile and total has to be in an equation, but an incident needn't be.

The `style` lines can stand anywhere but inside a mistake. If there are any, the counts must have exactly those styles, in any order.

A `mistake` needs `too high` or `too low`, and its other lines are optional. Lists are separated by commas.

| Line | What it gives |
|-|-|
| `too high`, `too low` | The figures that the mistake leaves wrong |
| `too high in other style`, `too low in other style` | The same for a second style, as when a ballot is put in the wrong pile. A mistake that does the same to both styles is offered only one way round |
| `ballots` | How many ballots it can involve, or 1 if it's left out. In a mistake within one style, `all voted` means as many as the last count of `voted` |
| `fits note` | The incident that makes it likelier |
| `recount` | Piles that would show it, besides those that it leaves wrong |
| `survives recount` | `yes` if a recount could make the mistake again, as with a missed pack. With `no`, which is the default, it's ruled out wherever it would leave an agreed pile wrong |

An office should mark every sorting mistake with `survives recount: yes`, as the example rules do for a voted ballot in another style's pile and a spoiled one among the unused. The stray ballot is still there at a recount, so without that line the counts agree and the true explanation is ruled out.

In a `ballots` line, a comma with a digit directly before it and exactly three digits directly after it is refused, since `1,250` or `50,100` could be one number or two. Write `1250` or `1, 250`. `1,2,10` is a list.

### Counts
| A line such as | What it enters |
|-|-|
| `style: 101` | The start of a style's first counts |
| `voted: 314` | A first count, in digits alone. Each style needs one for every pile and total |
| `recount voted in 101: 312` | A new count of a pile, or a new reading of a total |
| `note: 1 walkout in 101: left at 2:15 pm` | An incident from the day |
| `place: Riverside School` | The polling place's name, which is optional and only printed |
| `remark: The power was off at 4:05 pm.` | Anything else, which is optional and only printed |

A `note` has a number of ballots and an incident, then `in STYLE` if the style is known, and then any details after a colon. Notes of the same incident add up. A note has to name its style if the incident is in an equation, and the sheet then shows it in the working. Any other note can't close a gap, and only moves the explanations that it fits up the list.

Recounts can stand anywhere, even above the first count, and follow it in the file's order. The last count is the one that's used everywhere. Its row ends with `(recounted)`, and the sheet gives the whole trail, as in `314, then 312, then 312 (agreed)`.

## What's proved, and what's only tested
A proof covers every possible input, and a test covers only those that were tried. `stet prove --thorough` checks the proofs, and `stet test --thorough --scripts` runs the tests.

### Proved
Of the two files:
- The counts are the ones that you entered. If a first count is missing, repeated or not a number, there's no sheet.
- Every recount is kept, in the file's order, and the last count is the one that's used.
- An incident's figure is the sum of the style's notes of it.
- If the rules list any styles, there's a sheet only if the counts have every one of them and no other.
- Every pile and total on a sheet is in at least one equation.

Of the verdicts:
- The sheet has the last counts, and each equation's "holds" or "OFF BY" line has the right gap.
- A style's heading says BALANCED just when all its equations hold, and the result says so just when every style balances. Neither another style's surplus nor an explanation has any say in these.
- One sheet is all that's printed. The exit code is 0 if every style balances, and 1 otherwise. If a file is refused or the output is lost, it's 2 or 3.

Of the explanations:
- Every explanation is labeled as unconfirmed. So is each pile or record that's listed because of one, or because an error there alone could explain the gaps.
- The check on explanations accepts just those that meet all of these conditions:
  - They are one to three known mistakes, of at least one ballot each.
  - They close every equation of every style that they name, and leave no figure below zero.
  - They have no mistake that an agreed pile rules out.
  - Any mistake that does the same to both styles has the earlier style first.

Of the piles to recount:
- No agreed pile is chosen. Each style with gaps gets something to recount, unless every pile in its failing equations is agreed.
- You aren't told to stop while a failing equation has a pile that isn't agreed. If gaps remain and there's no pile to list, the sheet says NO PILE LEFT TO RECOUNT.

Of `--totals`:
- Each figure is the sum of the styles' last counts, and each "holds" or "OFF BY" line is true of those sums.
- The heading says BALANCED just when every style balances.
- A warning follows each equation that has a surplus in one style and a shortage in another. That includes each "holds" whose equation fails in some style.

### Where the proofs stop
- They take some of the reading on trust: how a file is split into lines, which lines are recounts, how names are matched, and that every note, equation and mistake is read as it was written.
- They show that the sheet has those counts, verdicts and labels, in order. They don't say what else is on it.
- They don't rule out a crash, or a good file being refused.

### Checked on every run
The search for explanations isn't proved, so each one goes through the check above before it reaches the sheet. If one failed, the program would stop without printing a sheet. The runtime also lets the program read only its two files, and write to none.

### Only tested
- **The rest of the reading.** Tests cover what the proofs take on trust, the names in a recount, which problem a refusal names, and that a valid file is accepted. Names are tried with every invisible character.
- **The rest of the sheet.** Tests check that it has no second verdict, shows every earlier count and which piles are agreed, names the piles that were chosen, names a mistake only after its label, and has the right working, notes and words for each explanation. They read back the sheets of made-up days, and undo each printed explanation to see that it balances.
- **The rest of `--totals`.** Tests check that its section is there only with the option, that nothing else changes, and that there's no needless warning. They also check its working, its `(recounted)` marks, and a warning's words, styles and number.
- **The search.** Tests check that it misses no explanation that it should offer (NOTES.md says which), repeats none, and puts them in order. It's compared with a model that tries every combination, and has to explain days with planted mistakes.
- **The choice of piles and records.** Beyond what's proved above, a plain model checks which are listed, their order, and whether an error in one alone could explain the gaps.

## Limits
### What the input can't settle
- A note or a recount that's pasted twice counts twice. A pasted recount can make a pile agreed.
- A newer recount has to stand below an older one, since the file's order is all that says which came last.
- A file that's cut short may not be noticed, and its sheet can even say BALANCED.
- If the rules list no styles, a style that's left out of the counts isn't missed.

### Explanations
- What really happened may not be listed, even with `--all`. A longer explanation is left out unless the notes fit it better than every shorter one, so two slips can look like one.
- Separate explanations may rely on the same note. One jam that names no style can be offered as support in several styles, though it happened in only one.

### Numbers and names
- A count, or a style's notes of one incident, can be at most 999,999,999. A sum under ALL STYLES can be larger, and is shown in full.
- An equation has no constants, and a figure appears in it at most once.
- A character that the sheet prints as U+FFFD (�), such as a direction mark, is still part of a style's name.
- Case follows Unicode's default rules and not Turkish ones, so `Işık` and `IŞIK` are two styles.
- In a figure's name, invisible characters aren't ignored, and the only digits are 0 to 9.
- The sheet separates styles with commas, so a list of them is unclear if their names have commas too.

### Speed
With the example rules, 1,000 styles with 100 small slips take under a tenth of a second, and 3,000 styles with 200 take up to 2 seconds. Styles that balance and are in no explanation add little, even with recounts, a note in each, and rules that let ballots stray between them: a few slips among 3,000 such styles take about a tenth of a second.

The slow case is a style with a great many explanations, since all are found and counted even if only five are shown. If one style could have traded ballots with any three of 100 others, that takes 2 seconds. With 300 others there are over four million explanations, which take about 50 seconds and 1.6 GB.
