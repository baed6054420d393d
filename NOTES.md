# Notes

## Open questions
SPEC.md gives no file format, so README.md defines one. These choices most need the laboratory's eye:

- **Is a dash at either end of a row a deletion?** It's taken as one. Write a stretch that was never
  sequenced with unknown letters.
- **Whose letters does a count beside a row number?** That row's own, without its gaps. Only rulers
  number the top row.
- **Should an insertion or a deletion in a repeat be moved to the repeat's last copy, as HGVS
  asks?** It isn't. The file's alignment is trusted, and a difference is named where it's drawn.
- **Does an unknown letter differ from a gap?** Not by itself. An insertion or a deletion is listed
  as unknown unless at least one of its letters is known.
- **Do ambiguity codes say anything?** No. R (A or G) is as unknown as N, even against a C.

## Rules that must always hold
1. A difference is named by its true reference position: gaps in the reference never advance the
   numbers.
2. No difference is missed or made up: making a variant's listed changes to the reference gives
   that variant.
3. Changing the reference row or the wrapping width leaves every sequence, its numbering and every
   region unchanged.
4. An unknown letter is never counted as a match, and never used to tell two variants apart.
5. The picked positions tell apart every two variants that can be told apart, and I'm told of
   those that can't.
6. A file whose printed counts disagree with its letters is refused, with the line at fault.
