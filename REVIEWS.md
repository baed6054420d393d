# Reviews

## 2027-01-09, at 8fcfb3a: no bug found

**Tried,** all through the built program:
- 6,000 generated files, rich in repeats, gaps and unknown letters, with odd names and labels, and
  starts that are negative or at the limit. `diff`, `diff --rightmost` and `type` printed just what
  a separately written model did. Redrawing under a random reference and width changed no answer of
  `diff` or `pick`.
- 60,000 damaged copies of the two example files, and both cut short at every byte. Nothing
  panicked, and every damaged alignment that was accepted gave the same differences once redrawn.
- The same file twice, a link, `draw` piped into itself, a full disk, special spaces, CRLF in the
  samples, the largest numbers and wrong options.
- Size. `type` took under a second for 96 samples against 400 rows of 1,100 columns, 16 s at 57,000
  columns, and up to 42 s for 2,000 rows of 12,000. `pick` took up to 18 s on those 2,000 rows.

**For the owner to decide,** worst first. Each follows the rules as they're written, but could hurt.

1. **`type` can leave out the true pair when a gap is drawn early in a repeat.** README.md's section
   on typing doesn't warn of this, and the last ticket says that the files draw such gaps anywhere.

       ref ACCCGT        position 4
       x   A-CCGT        d1       C/-
       y   ACC-GA

   `diff --rightmost` names the deletion `4delC` in both x and y, so a donor with ref + x would be
   called `C/-` at 4. `type` prints `2 matching` and `(ref or x) + y`, without ref + x. Should it
   refuse, warn of or move such gaps? Until then, draw each gap at the place where it's called.
2. **`pick` can choose positions that no assay could use.** For that file it picks 2 and 4, which
   are one deletion drawn in two ways. It leaves out 6, the only place where the sequences of x and
   y differ. There's no notice, as that's only for rows whose whole sequences are the same.
3. **A `^` or brackets in a label start another region.** Blood groups are often typed as `Fy^a`.

           [--] Fy^a
       ref ACGTACGTAC
       w   .T.....A..

   `diff` prints `2C>T  in Fy` and `8T>A  in a`, with exit 0, and `draw` writes out both regions.
   Likewise, `[--] exon 7 [partial]` makes a region named `partial`. `[ Fy^a ]` is refused, as is a
   mark that falls outside the letters. Should any `^` within a word be refused?
4. **`--rightmost` can give a name that isn't the table's, with no sign of it** (the open question
   in NOTES.md). Against CAAAAT, `C-A-AT` has `4delA` and `5delA`, but `C--AAT`, which is the same
   sequence, has `4_5delAA`. `C-AGAT` has `3delA`. An unknown letter makes even a lone deletion's
   name depend on the drawing: `C-ANAT` has `3delA`, and `CANA-T` has `5delA`.
5. **A space in a sample's name can hide a missing call.** Under `position 2 3`, a spreadsheet's row
   with the cells `donor A`, `G` and an empty one is read as `donor`, with A at 2 and G at 3. It's
   typed with exit 0.
6. **A zero-width space (U+200B) is accepted in a name,** though NOTES.md has special spaces
   refused. Unicode doesn't count it as a space. `w` and `w` with one after it are then two rows
   that look the same.
7. **The slips that README.md already warns of are still silent:** a wrong first count, a name like
   `weak D`, a row named `#12`, and a plain `C` called where one copy has a shorter deletion. So is
   `ref` + `--N--` being ruled out where `ref` + `-----` fits.

## 2027-01-09, second review, at e49ff51: one small bug

**Bug: a letter that's missing or doubled in the top row is blamed on the row below it.**

    ref  245 ACGTA 250
    weak 245 ..T... 250
    null 245 ....-. 249

- **The right answer** is exit 1 at line 1. Its counts call for six letters and it has five, while
  lines 2 and 3 agree with their counts and with each other. NOTES.md's rule 6 says that a file
  whose counts disagree with its letters is refused with the line at fault. Given line 1 alone, the
  program does say `line 1: ref is printed as ending at 250, but ends at 249`.
- **`check` printed** `genestack: line 2: weak has 6 columns, but the top row has 5`, with exit 1.
- In examples/alleles.txt, I dropped and doubled each letter and dot in turn. All 50 slips in the
  top row were blamed on the next line, and all 152 in other rows on their own. The file is always
  refused, and the message does mention the top row, so no wrong answer comes of it.

**Tried,** all through the built program, where the first review didn't look:
- 10,000 generated files laid out as by hand: tabs, CRLF, a byte order mark, wide and combining
  characters, margins and groups that change from block to block, several regions on a line, and
  rulers, brackets and comments between the rows. `check`'s rows, all that `pick` prints, and the
  rows and regions that `draw` writes matched a separately written model.
- Names like `-D-` as the reference, a repeated option, closed standard streams, a writer and a
  reader that stall for 70 s, `pick` piped into `type`, UTF-16, bare CRs and a Clustal file.
- Other shapes. `diff` took under a second for each of 19,000 regions, 57,000 blocks, 3 million
  columns and 100,000 short rows. `type` took 76 s for 10,000 samples against 400 rows of 1,100
  columns.
- `pick` can take a few times as long as README.md says. At 12,000 columns, with a deleted gene and
  one substitution in each other row, it took 3 s for 700 rows, 44 s for 2,000 and 132 s for 4,000.

**More for the owner to decide,** worst first. Each follows the rules as they're written, and gives
exit 0 with no warning.

8. **A name like `type 2` gives its row a start of 2.** README.md's warning about `weak D` says that
   it matters if every row is like that. Here one row is enough, if only the top row has counts:

       ref    245 ACGTAC 250
       type 2     ....G.

   `diff --reference type` names the site 6 in place of 249, and `draw` writes that numbering into
   the file. Should README.md warn of this too?
9. **Brackets go by the top row's columns, even under a row that isn't lined up with it.** README.md
   doesn't say so. Here the `^` is under the T at 3, but marks position 6, so `3G>T` has no region:

       ref ACGTACGTAC
       weak_D ..T....A..
                ^ site

   Should a block with brackets be refused if its rows aren't lined up?
10. **A spreadsheet may turn the position `259.10` into `259.1`,** which is another column of the
    same insertion, so `type` takes the calls for that one. It needs an insertion of ten letters or
    more.
11. **A number on a line of brackets is part of a label, and is never checked.** With `^5   ^99` as
    a ruler over ten letters, `check` says `No printed count is wrong`. A note after a label joins
    it too, as in `in exon 1 # was exon 2`.
12. **A file that has `-` for "the same as the top row",** as some allele databases write it, is
    read as full of deletions. Under `ACGTACGT`, `--T-----` has two deletions and no matches.
