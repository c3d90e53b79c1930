# Reviews

## 2027-01-08, at 7fd45ac
**Two bugs found.** Both are waits of minutes for a sheet that takes a fraction of a second on nearly the same input. I saw no wrong answer.

### What was tried
This looked where the review below didn't.
- **Rules that an office would add.** About 600 days of 20 to 3,000 styles, with the example rules and some of nine more mistakes, such as missorting each kind of pile, or `all voted`. None panicked. Three were slow, at 5 to 33 seconds, and the bugs were cut down from two of those.
- **The example rules alone.** 3,000 days of about 600 styles, with empty styles, agreed piles, and notes in the wrong styles. None took over a second.
- **The command.** Odd file names, a folder, `-`, misplaced and repeated options, a closed or read-only output, and a non-blocking pipe with a slow reader. All were handled well.
- **Text.** Names with commas, direction marks and other scripts' digits, a byte-order mark in mid-file, a remark of 500,000 words, and 100,000 notes and recounts.

### Bugs
Each adds one mistake to examples/rules.txt. Run them from the project's top, after this:
```sh
style() {  # name, checkins, emergency, provisional, spoiled, unused
  printf 'style: %s\nreceived: 200\ncheckins: %s\nscanned: 60\nvoted: 60\n' $1 $2
  printf 'emergency: %s\nprovisional: %s\nspoiled: %s\nunused: %s\n' $3 $4 $5 $6
}
```

**1. Two slips in the spoiled piles hold up a vote center's sheet for a minute and a half.**
```sh
cat examples/rules.txt - > tmp/rules <<END
mistake: Spoiled ballots were sorted into another style's pile
  too low: spoiled
  too high in other style: spoiled
  ballots: 1, 2
  fits note: spoil
END
{
  style A 70 7 3 2 130
  style B 70 7 3 0 129; echo "note: 1 spoil in B"
  for n in $(seq 3000); do style $n 70 7 3 1 129; echo "note: 1 spoil in $n"; done
} > tmp/counts
time tmp/main tmp/rules tmp/counts
```
- **The right answer** is this sheet within a few seconds. README.md gives 2 seconds for 3,000 styles with 200 slips, and says that the slow case is a style with a great many explanations. The owner accepted only the time to count those. Here just A and B have gaps, each has two explanations, none is left out, and none uses the new mistake.
- **The program** took about 90 seconds. It took 14 with 1,000 styles, and 19 with 3,000 of which only every tenth has a spoiled ballot. Without the `fits note` line it took 0.2.

**2. Entering a recount turns a wait of 0.2 seconds into one of two minutes.**
```sh
cat examples/rules.txt - > tmp/rules <<END
mistake: Emergency ballots were sorted into another style's pile
  too low: emergency
  too high in other style: emergency
  ballots: 1, 2, 3
END
{
  for n in A B C; do style $n 63 0 6 0 137; echo "recount voted in $n: 60"; done
  for n in $(seq 2996); do style $n 63 0 3 0 137; done
  style E 66 3 3 0 134
} > tmp/counts
time tmp/main tmp/rules tmp/counts
```
- **The right answer** is this sheet within a few seconds, for the same reason. A, B and C each have three provisional envelopes too many, and a box that was recounted and agreed. Every other style balances. Each of the three has one explanation, and none is left out.
- **The program** took 117 and 132 seconds in two runs. With just one such style it took 41, or 5 among 1,000 styles. It took under half a second without the recounts, or without style E, which balances and is the only one that used the emergency bin.

### For the owner to decide
These are new, and the seven below still stand. The first two use the balanced counts that are given there.

1. **A newer recount that's typed above an older one is taken as the older.** With `voted: 62`, then `recount voted in A: 59` at the top of the file and the earlier `recount voted in A: 60` at the bottom, the sheet says BALANCED. That's the written rule, and the trail shows the order that was used, but recounts "can stand anywhere".
2. **One noted jam is offered as support in every style that it could fit.** With `scanned: 59` in A, B and C, and one `note: 1 jam`, all three say `Fits the notes`, though the note can account for only one. NOTES.md allows it. Should the sheet say that they share it?
3. **A list of styles is unclear if their names have commas.** Gaps in `Ward 1, 2` and `3` give `Gaps remain in styles Ward 1, 2, 3.`, even where `Ward 1` and `2` are styles that balance. The headings are clear.
4. **Some ordinary text in other scripts is refused or marred.** A figure can't be named with a Devanagari digit, as in `मत१`, though the message says that digits are allowed, nor with the zero-width non-joiner of Persian spelling. A direction mark in Hebrew or Arabic text is printed as U+FFFD, and a style with one in its name isn't found by a note that lacks it.

## 2027-01-08, at 33c10f2
**No bug found.** Seven gaps are listed below for the owner.

### What was tried
- **The answers.** 22,300 random pairs of rules and counts, with up to five styles, against a brute-force model written for this review. They had recounts, shared notes, tiny piles, and mistakes between styles. The explanations and their order, the piles and records and theirs, the sums, the warnings and the exit codes all agreed. `--totals` never changed the rest of a sheet.
- **Odd input.** Both example files cut at every byte, and 6,000 copies with odd text put in, with no panic. Also empty, doubled and swapped files, other encodings, a link, pipes, the sheet as its own input, a full disk, and remarks that look like verdicts.
- **Size.** About 400 days of up to 3,000 styles, some with much longer `ballots` lists, took about 2 seconds at most. 100,000 styles with counts at the limit took 3 seconds, and the sums were right.

### For the owner to decide
Each of these follows a written rule, or lies in a gap that README.md or NOTES.md names. The likeliest to hurt come first. They use examples/rules.txt, and each style has these counts, which balance, unless others are given: received 200, checkins 70, scanned 60, voted 60, emergency 7, provisional 3, spoiled 0, unused 130.

1. **A recount rules out a missorted ballot that's still in the wrong pile.** With `voted: 59` in A and `voted: 61` in B, recount them as 59 and 61, as anyone would who counts without sorting again. The true explanation is gone, and the sheet blames jams, the printer and other piles. With `survives recount: yes` on that mistake, it stays first. Should the example rules, which an office may copy, have that line?
2. **A line that's pasted twice counts twice.** With `spoiled: 2` and `unused: 128`, two copies of `note: 1 spoil in A: 9:10 am` give BALANCED. With `voted: 62`, two copies of `recount voted in A: 61` make the box agreed, so it's no longer suspected or listed. Both copies are on the sheet. Should a note that's repeated word for word get a warning?
3. **A file that's cut short can print BALANCED.** Losing a last line `recount voted in A: 59` does it. So does losing the rules from `equation Scanner` on, with `voted: 59` and `unused: 131`. And as the example rules list no styles, a lost style isn't missed: `ALL STYLES: BALANCED` then has sums that are too low for the ballot statement. Should the sheet say when no list of styles was checked?
4. **Gaps that cancel in part get no warning under ALL STYLES.** `voted: 63` in A and `voted: 59` in B give `Scanner: OFF BY 2`, though four ballots are in question. Each style's section is right, and so is the result. But SPEC.md says that a surplus never silently cancels a shortage, and this section is the one that gets copied. This is the open question in NOTES.md.
5. **One style can be entered twice under names that look the same,** if the rules list no styles. `101`, and `101` followed by a zero-width space, are two styles, and `--totals` gives `voted 120`. So are the Turkish `Işık` and `IŞIK`, since case follows Unicode's default rules, and `recount voted in IŞIK` is refused for style `Işık`. Should such names match?
6. **Three slips can look like one, even with `--all`.** With `checkins: 71`, `voted: 61` and `unused: 129`, the only explanation is a jam that nobody noted, and the unused pile isn't listed. The owner has accepted this.
7. **Counting explanations that aren't shown can take over a minute.** One style with `checkins: 73`, 300 with `checkins: 69`, and `note: 3 mixup` took 79 seconds. With 100 others it took 3. The owner has accepted this too.
