# Reviews

## 2027-01-09, at 8fcfb3a: no bug found

**Tried,** all through the built program:
- 6,000 generated files, rich in repeats, gaps and unknown letters, with odd names and labels, and
  starts that are negative or at the limit. `diff`, `diff --rightmost` and `type` printed just what
  a separately written model did. Redrawing under a random reference and width changed no answer of
  `diff` or `pick`.
- 60,000 damaged copies of the two example files, and both cut short at every byte. Nothing
  panicked, and every damaged alignment that was accepted gave the same differences once redrawn.
- The same file twice, a link, `draw` piped into itself, a full disk, special spaces, CRLF in the
  samples, the largest numbers and wrong options.
- Size. `type` took under a second for 96 samples against 400 rows of 1,100 columns, 16 s at 57,000
  columns, and up to 42 s for 2,000 rows of 12,000. `pick` took up to 18 s on those 2,000 rows.

**For the owner to decide,** worst first. Each follows the rules as they're written, but could hurt.

1. **`type` can leave out the true pair when a gap is drawn early in a repeat.** README.md's section
   on typing doesn't warn of this, and the last ticket says that the files draw such gaps anywhere.

       ref ACCCGT        position 4
       x   A-CCGT        d1       C/-
       y   ACC-GA

   `diff --rightmost` names the deletion `4delC` in both x and y, so a donor with ref + x would be
   called `C/-` at 4. `type` prints `2 matching` and `(ref or x) + y`, without ref + x. Should it
   refuse, warn of or move such gaps? Until then, draw each gap at the place where it's called.
2. **`pick` can choose positions that no assay could use.** For that file it picks 2 and 4, which
   are one deletion drawn in two ways. It leaves out 6, the only place where the sequences of x and
   y differ. There's no notice, as that's only for rows whose whole sequences are the same.
3. **A `^` or brackets in a label start another region.** Blood groups are often typed as `Fy^a`.

           [--] Fy^a
       ref ACGTACGTAC
       w   .T.....A..

   `diff` prints `2C>T  in Fy` and `8T>A  in a`, with exit 0, and `draw` writes out both regions.
   Likewise, `[--] exon 7 [partial]` makes a region named `partial`. `[ Fy^a ]` is refused, as is a
   mark that falls outside the letters. Should any `^` within a word be refused?
4. **`--rightmost` can give a name that isn't the table's, with no sign of it** (the open question
   in NOTES.md). Against CAAAAT, `C-A-AT` has `4delA` and `5delA`, but `C--AAT`, which is the same
   sequence, has `4_5delAA`. `C-AGAT` has `3delA`. An unknown letter makes even a lone deletion's
   name depend on the drawing: `C-ANAT` has `3delA`, and `CANA-T` has `5delA`.
5. **A space in a sample's name can hide a missing call.** Under `position 2 3`, a spreadsheet's row
   with the cells `donor A`, `G` and an empty one is read as `donor`, with A at 2 and G at 3. It's
   typed with exit 0.
6. **A zero-width space (U+200B) is accepted in a name,** though NOTES.md has special spaces
   refused. Unicode doesn't count it as a space. `w` and `w` with one after it are then two rows
   that look the same.
7. **The slips that README.md already warns of are still silent:** a wrong first count, a name like
   `weak D`, a row named `#12`, and a plain `C` called where one copy has a shorter deletion. So is
   `ref` + `--N--` being ruled out where `ref` + `-----` fits.
