# Reviews

## 2027-01-08, at 33c10f2
**No bug found.** Seven gaps are listed below for the owner.

### What was tried
- **The answers.** 22,300 random pairs of rules and counts, with up to five styles, against a brute-force model written for this review. They had recounts, shared notes, tiny piles, and mistakes between styles. The explanations and their order, the piles and records and theirs, the sums, the warnings and the exit codes all agreed. `--totals` never changed the rest of a sheet.
- **Odd input.** Both example files cut at every byte, and 6,000 copies with odd text put in, with no panic. Also empty, doubled and swapped files, other encodings, a link, pipes, the sheet as its own input, a full disk, and remarks that look like verdicts.
- **Size.** About 400 days of up to 3,000 styles, some with much longer `ballots` lists, took about 2 seconds at most. 100,000 styles with counts at the limit took 3 seconds, and the sums were right.

### For the owner to decide
Each of these follows a written rule, or lies in a gap that README.md or NOTES.md names. The likeliest to hurt come first. They use examples/rules.txt, and each style has these counts, which balance, unless others are given: received 200, checkins 70, scanned 60, voted 60, emergency 7, provisional 3, spoiled 0, unused 130.

1. **A recount rules out a missorted ballot that's still in the wrong pile.** With `voted: 59` in A and `voted: 61` in B, recount them as 59 and 61, as anyone would who counts without sorting again. The true explanation is gone, and the sheet blames jams, the printer and other piles. With `survives recount: yes` on that mistake, it stays first. Should the example rules, which an office may copy, have that line?
2. **A line that's pasted twice counts twice.** With `spoiled: 2` and `unused: 128`, two copies of `note: 1 spoil in A: 9:10 am` give BALANCED. With `voted: 62`, two copies of `recount voted in A: 61` make the box agreed, so it's no longer suspected or listed. Both copies are on the sheet. Should a note that's repeated word for word get a warning?
3. **A file that's cut short can print BALANCED.** Losing a last line `recount voted in A: 59` does it. So does losing the rules from `equation Scanner` on, with `voted: 59` and `unused: 131`. And as the example rules list no styles, a lost style isn't missed: `ALL STYLES: BALANCED` then has sums that are too low for the ballot statement. Should the sheet say when no list of styles was checked?
4. **Gaps that cancel in part get no warning under ALL STYLES.** `voted: 63` in A and `voted: 59` in B give `Scanner: OFF BY 2`, though four ballots are in question. Each style's section is right, and so is the result. But SPEC.md says that a surplus never silently cancels a shortage, and this section is the one that gets copied. This is the open question in NOTES.md.
5. **One style can be entered twice under names that look the same,** if the rules list no styles. `101`, and `101` followed by a zero-width space, are two styles, and `--totals` gives `voted 120`. So are the Turkish `Işık` and `IŞIK`, since case follows Unicode's default rules, and `recount voted in IŞIK` is refused for style `Işık`. Should such names match?
6. **Three slips can look like one, even with `--all`.** With `checkins: 71`, `voted: 61` and `unused: 129`, the only explanation is a jam that nobody noted, and the unused pile isn't listed. The owner has accepted this.
7. **Counting explanations that aren't shown can take over a minute.** One style with `checkins: 73`, 300 with `checkins: 69`, and `note: 3 mixup` took 79 seconds. With 100 others it took 3. The owner has accepted this too.
