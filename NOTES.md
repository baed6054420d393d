# Notes

## Open questions
- **Should a row also be named at the position where its gap is drawn, if the gap could slide
  away?** It isn't, as the ticket says. But with `ref ACCCGT` and `x A-CCGT`, `pick` chooses 2 with
  no warning. An assay that calls this gap at 4 gives a donor with ref + x a plain C at 2, and
  `type` then lists only `ref + ref`, with no warning either.

## Rules that must always hold
1. A difference is named by its true reference position: gaps in the reference never advance the
   numbers.
2. No difference is missed or made up: making a variant's listed changes to the reference gives
   that variant.
3. Changing the reference row or the wrapping width leaves every sequence, its numbering and every
   region unchanged.
4. An unknown letter is never counted as a match, and never used to tell two variants apart.
5. The picked positions tell apart every two variants that can be told apart, and I'm told of
   those that can't.
6. A file whose printed counts disagree with its letters is refused, with the line at fault.
7. Leaving out a lower row's first count, where it equals the top row's start, changes no answer.
8. A redrawn file gives every row the positions that it had, whichever row is put on top. Files that
   `draw` has already written read as before.
9. `type` lists every pair that fits a sample, and no other is listed as fitting.
10. An unknown letter never makes a pair matching, rules one out or tells two apart.
11. Changing the reference, with the positions renamed to suit, changes no sample's pairs.
12. With `--rightmost`, a variant's only difference gets the same name wherever in the repeat it's
    drawn.
13. Only `diff --rightmost` moves a name. Without it, a difference is named where it's drawn.
14. If a row's only difference could slide to a listed or picked position, and isn't drawn there,
    I'm warned.
15. The warnings change no pair, count or picked position.
16. A label with a `^` is the same after redrawing, at any width.

## Other rules
- Letters may be in either case, and are printed in capitals. U and amino acids are refused.
- An ambiguity code in a row says nothing: R (A or G) is as unknown as N, even against a C.
- An unknown letter doesn't differ from a gap by itself. An insertion or a deletion is listed as
  unknown unless at least one of its letters is known.
- `--rightmost` moves only over known letters that match, so an unknown letter in either row ends a
  repeat, and a line that's listed as unknown never moves. One among an insertion's or a deletion's
  own letters is carried along: in CANAT, `2_3delAN` becomes `3_4delNA`.
- Under `--rightmost`, no change passes the next difference, wherever that is now named. Against
  CAAAAT, `C-A-AT` has `4delA` and `5delA`. Two insertions may end up at one place, where they go in
  the order listed.
- An insertion that could slide to where another of its row's is drawn gets a warning there.
- A file has to be UTF-8, with no control characters. A tab moves to the next multiple of 8.
- Outside a comment, a no-break space or any other special space is refused.
- Only the first mistake that's found in a file is reported, and nothing is printed before it.
- Where a block's rows differ in width, a wrong count on the top row's line comes before the block's
  other mistakes, and a dot in that line counts as a letter. That's not so if another row is on top.
- A row's first position is at most 10^18 from zero.
- The count before a row's first letter is believed. If that's the wrong one, the line that's named
  has another count or a ruler that disagrees with it. For the top row's, that may be a line of a
  row that takes its start from there.
- A line of only gaps may have its row's latest position on either side, or 0 if the row hasn't
  begun, or its next position on the left. `draw` prints no counts on such a line.
- A count on a line of gaps sets no start. Under a top row at 245, `own 1 ----` is refused unless
  the line with that row's first letter has the 1 too.
- A top row of only gaps starts at 1, so `del 245 ---- 244` is refused there. With any row of only
  gaps as the reference, the other rows' letters come between -1 and 1.
- On a ruler, one dash before a number is a minus sign, and two or more are the ruler's line. A
  number that spans several `|` labels the last.
- A square bracket may stand on the space just outside its region's end.
- Dashes and `=` around a label are dropped if they touch a bracket or stand alone. One dash before
  a number is kept as a minus sign, as in `[-35 box]`, unless filler touches the label's other end
  too, as in `[-7-]` or `[-35 box---]`.
- Where a region spans blocks, the line's edge counts as a bracket, so `[--exon 7--` is `exon 7`.
  That's not so if the label has a space on either side, so `[== D--` is `D--`.
- Regions may overlap, unless they have the same label.
- Substitutions side by side are listed one by one. Columns where both rows have a gap don't split
  an insertion or a deletion.
- A difference is in every region that it shares a column with.
- `pick` takes the column that separates the most pairs that are still together, and the leftmost
  of equals. A gap differs from a known letter. Rows that can't be told apart don't make it fail.
- `pick` may use any column, even one where rows differ only in how their gaps are drawn.
- `diff` and `pick` point out rows that spell the same sequence with their gaps in other places.
  They never say so of a row that has an unknown letter anywhere.
- `draw` wraps at 60 columns by default. It moves the reference to the top and keeps the other rows
  in order, gathers comments at the top, and draws a new ruler at every tenth position that has
  room for its number. Only a match is drawn as a dot.
- The samples are held to the same rules on UTF-8, control characters and special spaces. They have
  no comments, so `#12` is a name there.
- In the samples, `position`, the positions and the names are compared exactly as they're spelled,
  so `0251` is no position. Blank lines count in line numbers, and a file of nothing else is refused
  at line 1. One with positions and no samples gets just the heading and any warnings.
- The line of positions may mix tabs and spaces, though a sample's line may not. Empty cells between
  tabs are skipped, so a line is read if it has the right number of words.
- `type` reports a mistake in FILE, or a `--reference` that names no row, before it reads SAMPLES.
- A deleted gene is judged as a second copy of its partner even where that has an unknown letter, so
  the two may fit a call of two different values there.
- A row with any unknown letter is never a deleted gene. So `ref` + `--N--` is ruled out by a plain
  A at 1, where `ref` + `-----` fits.
- The nearest lines go in the order of the rows, whether or not they have an unknown letter.
