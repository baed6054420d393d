# Notes

## Rules that must always hold
1. A difference is named by its true reference position: gaps in the reference never advance the
   numbers.
2. No difference is missed or made up: making a variant's listed changes to the reference gives
   that variant.
3. Changing the reference or redrawing the file, at any width, leaves every sequence, its numbering
   and every region and label unchanged. With the positions renamed to suit, it changes no sample's
   pairs.
4. An unknown letter is never counted as a match. It never tells two variants or two pairs apart,
   makes a pair matching or rules one out.
5. The picked positions tell apart every two variants that can be told apart, and I'm told of
   those that can't.
6. A file whose printed counts disagree with its letters is refused, with the line at fault.
7. Leaving out a lower row's first count, where it equals the top row's start, changes no answer.
8. `type` lists every pair that fits a sample, and no other is listed as fitting.
9. With `--rightmost`, a variant's only difference gets the same name wherever in the repeat it's
   drawn.
10. If a row's only difference could slide to a listed or picked position, and isn't drawn there,
    I'm warned.

## Other rules
These are the ones that neither SPEC.md nor README.md gives.

### Both files
- A file has to be UTF-8, with no control characters. Outside a comment, a no-break space or
  anything else that Unicode calls a space is refused, other than the ordinary one and a tab.
- Only the first mistake that's found is reported, and nothing is printed before it. `type` reports
  a mistake in FILE, or a `--reference` that names no row, before it reads SAMPLES.

### Rows and counts
- Letters may be in either case, and are printed in capitals. U and amino acids are refused.
- A row's first position is at most 10^18 from zero.
- If the count before a row's first letter is the wrong one, the line that's named has another count
  or a ruler that disagrees with it. For the top row's, that may be a line of a row that takes its
  start from there.
- A line of only gaps may have its row's latest position on either side, or 0 if the row hasn't
  begun, or its next position on the left. Such a count sets no start: under a top row at 245,
  `own 1 ----` is refused unless the line with that row's first letter has the 1 too.
- A top row of only gaps starts at 1, so `del 245 ---- 244` is refused there. With any row of only
  gaps as the reference, the other rows' letters come between -1 and 1.
- Where a block's rows differ in width, a wrong count on the top row's line comes before all of that
  block's other mistakes, and a dot in that line counts as a letter. That's not so if another row is
  on top.

### Rulers and brackets
- A tab moves to the next multiple of 8.
- On a ruler, one dash before a number is a minus sign, and two or more are the ruler's line. A
  number that spans several `|` labels the last.
- A square bracket may stand on the space just outside its region's end.
- Dashes and `=` around a label are dropped if they touch a bracket or stand alone. One dash before
  a number is kept as a minus sign, as in `[-35 box]`, unless filler touches the label's other end
  too, as in `[-7-]` or `[-35 box---]`.
- Where a region spans blocks, the line's edge counts as a bracket, so `[--exon 7--` is `exon 7`.
  That's not so if the label has a space on either side, so `[== D--` is `D--`.
- Regions may overlap, unless they have the same label.

### `diff`
- Substitutions side by side are listed one by one. Columns where both rows have a gap don't split
  an insertion or a deletion.
- A difference is in every region that it shares a column with.
- Under `--rightmost`, a line that's listed as unknown never moves. An unknown letter among an
  insertion's or a deletion's own is carried along: in CANAT, `2_3delAN` becomes `3_4delNA`.
- Under `--rightmost`, a change stops at the next difference's new place, and not where that's
  drawn. Two insertions may end up at one place, where they go in the order listed.

### `pick` and the warnings
- `pick` takes the column that separates the most pairs that are still together, and the leftmost
  of equals. A gap differs from a known letter, even where rows differ only in how their gaps are
  drawn. Rows that can't be told apart don't make it fail.
- An insertion that could slide to where another of its row's is drawn gets a warning there.

### `draw`
- It wraps at 60 columns by default. It moves the reference to the top and keeps the other rows in
  order, gathers comments at the top, and draws a new ruler at every tenth position that has room
  for its number. Only a match is drawn as a dot, and a line of only gaps has no counts.

### `type`
- `position`, the positions and the names are compared exactly as they're spelled, so `0251` is no
  position. Blank lines count in line numbers, and a file of nothing else is refused at line 1. One
  with positions and no samples gets just the heading and any warnings.
- The line of positions may mix tabs and spaces, though a sample's line may not. Empty cells between
  tabs are skipped, so a line is read if it has the right number of words.
- A deleted gene is judged as a second copy of its partner even where that has an unknown letter, so
  the two may fit a call of two different values there.
- The nearest lines go in the order of the rows, whether or not they have an unknown letter.
