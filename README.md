# Closing the Polling Place

A command that squares poll workers' hand counts with the check-in and scanner totals, one ballot style at a time. It prints a reconciliation sheet, the combinations of up to three known mistakes that would explain each gap, and the piles to recount first.

## Running it
```sh
stet build -o tmp/closing
tmp/closing examples/rules.txt examples/counts.txt
```
The election office supplies the first file, and the poll workers write the second. Among the figures and the working, the sheet says:
```text
STYLE 101: NOT BALANCED
  ...
  Possible explanations, likeliest first:
  1. UNCONFIRMED. This would leave no gap in style 101:
     - A jammed ballot fell into the box without being scanned (1 ballot)
       If so, 'scanned' in style 101 is 1 too low.
       Fits the notes: Scanner jammed
...
RESULT: NOT BALANCED. Gaps remain in styles 101, 102, 103.

PILES TO RECOUNT FIRST
  1. Ballot box, style 103
     Unconfirmed: Voted ballots were sorted into another style's pile
```
Recount, enter what you counted, and run it again. Each style shows its first five explanations, and `--all` shows the rest.

It exits with 0 if the sheet balances, 1 if it doesn't, 2 if a file or an option is wrong, and 3 if the sheet couldn't be printed in full.

## The two files
Each line is `key: value`. Blank lines, and lines that begin with `#`, are skipped. Names match whatever their case. The two samples below work together, and examples/ has a fuller pair. None of them is any jurisdiction's official procedure.

### Rules
```text
total checkins: Voters checked in
total scanned: Scanner total
pile voted: Ballot box
incident walkout: Voter left with a ballot
incident jam: Scanner jammed

equation Voters: checkins - walkout = scanned
equation Scanner: scanned = voted

mistake: A jammed ballot was scanned twice
  too high: scanned
  ballots: 1, 2
  fits note: jam
  recount: voted
```
A `pile` is counted by hand, a `total` is read from a record or a machine, and an `incident` is the number of ballots in a style's notes of that kind. Declare each before it's used. An `equation` adds and subtracts them, and has to hold in every style.

A `mistake` needs `too high` or `too low`, and its other lines are optional. Lists are separated by commas.

| Line | What it gives |
|-|-|
| `too high`, `too low` | The figures that the mistake leaves wrong |
| `too high in other style`, `too low in other style` | The same for a second style, as when a ballot is put in the wrong pile |
| `ballots` | How many ballots it can involve, or 1 if it's left out. In a mistake within one style, `all voted` means as many as were entered for `voted` |
| `fits note` | The incident that makes it likelier |
| `recount` | Piles that would show it, besides those that it leaves wrong |

### Counts
```text
place: Riverside School

style: 101
checkins: 312
scanned: 312
voted: 311

note: 1 walkout in 101: left at 2:15 pm
note: 1 jam
remark: The power was off from 4:05 to 4:20 pm.
```
Each `style` needs every pile and total, in digits alone. A `note` has a number of ballots and an incident, then `in STYLE` if the style is known, and then any details after a colon. It has to name its style if the incident is in an equation. `place` and `remark` are optional, and are only printed.

## What's proved, and what isn't
**Proved,** of the figures and equations once they've been read:
- The result line says "balanced", and a printed sheet's exit code is 0, exactly when every equation holds in every style. So neither another style's surplus nor an explanation can make the sheet balance.
- The check on explanations accepts exactly those that are one to three known mistakes of at least one ballot each, close every equation of every style that they name, and leave no figure below zero.

**Checked on every run:** each explanation goes through that check before it's shown. If one failed, the program would stop without printing a sheet. The runtime also lets the program read only its two files, and write to none.

**Only tested:**
- Reading the files, and refusing a count that's missing, repeated or not a number.
- The sheet's text, including that it shows the counts as entered and labels each explanation as unconfirmed.
- That the search misses no explanation that it should offer (NOTES.md says which). It's compared with a model that tries every combination.
- The order of the explanations, and the piles to recount.

## Speed
With the example rules, 100 styles with assorted gaps take about a tenth of a second, and 1,000 take 2 to 9 seconds. The slow case is many styles that could all have traded ballots with the same one, since every three of them are tried: 100 such styles take 4 seconds, and 300 take more than 90 seconds and 1.6 GB.
