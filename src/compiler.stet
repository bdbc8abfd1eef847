// The compiler's passes, in order.
import ./checker
import ./concrete
import ./layout
import ./merger
import ./parser
import ./stamper { Limits }

pub fn compile(source: Str, limits: Limits = Limits {}) -> concrete.Program {
  var program = stamper.stamp(checker.check(parser.parse(source)), limits)
  layout.measure(edit program)
  merger.merge(edit program)
  program
}
