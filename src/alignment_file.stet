// Reads a whole file of stacked blocks, and checks all of it.
import ./alignment { Alignment }
import ./blocks
import ./brackets
import ./join
import ./rulers

pub fn read_alignment(file: [u8]) -> Alignment {
  claim if succeeds and blocks.read_page(file) returns page {
    join.agree(page.blocks, result.rows) and rulers.are_right(page.blocks, result.rows[0])
  }

  page = blocks.read_page(file)
  rows = join.join_rows(page.blocks)
  rulers.check(page.blocks, rows[0])
  Alignment { comments: page.comments, rows, regions: brackets.read_regions(page.blocks) }
}
