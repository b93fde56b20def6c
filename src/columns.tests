// Builds columns for the tests of other modules.
import ./cells { Column, Scanner }
import ./input { InDoubt }
import ./pieces { padding }

// Passes these cells to `visit`, a block at a time.
pub fn each_column(written: [Text], visit: fn(Column) fails InDoubt) {
  var scanner = Scanner.new()
  text = "\n" + written.map(cell => "{cell},\n").join("") + "\n".repeat(padding)
  scanner.each_block(text, 2, block => visit(block.column(0)))
}
