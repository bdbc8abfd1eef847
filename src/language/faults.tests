// Tests the faults that stop a running program.
import server/scenarios { CommandResult }
import ../main { expect_result }

fn expect_fault(source: Str, stdout: Str, message: Str) {
  stderr = "stamp: the program stopped: {message}\n"
  expect_result(source, "run in.gen", CommandResult { exit_code: 3, stdout, stderr })
}

test "division rounds toward zero, and dividing by zero is a fault" with scenarios {
  source = """
    fn main() \{
      var n = 2
      while true \{ print(to_text(-7 / n) ++ " " ++ to_text(-7 % n)); n = n - 1 }
    }
    """

  expect_fault(source, "-3 -1\n-7 0\n", "division by zero")
}

test "the stack holds a million calls, whether they're direct or of a value" with scenarios {
  source = """
    fn direct(n: Int) \{ if n > 1 \{ direct(n - 1) } }
    fn by_value(n: Int) \{ if n > 1 \{ (by_value)(n - 1) } }
    fn main() \{
      direct(1000000); print("direct")
      by_value(1000000); print("by value")
      {each("by_value", "direct")}(1000001); print("too deep")
    }
    """

  expect_fault(source, "direct\nby value\n", "the stack is full")
}
