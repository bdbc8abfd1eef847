// The small runtime, which runs bytecode.
import ./bytecode { Closure, Function, FunctionId, Place, Word }
import ./concrete
import ./syntax { Operator }

// Endless recursion has to end in a message, and not by using up the computer's memory.
const max_calls = 1_000_000
const max_stack_words = 1 << 24

// This takes some milliseconds, so a line shows promptly, and flushes are too rare to cost much.
const work_between_flushes = 1 << 20

// A fault doesn't name its function, since merging may have put another in that one's place.
pub table Fault    | message: Str {
  overflow         | "a number doesn't fit in 64 bits"
  division_by_zero | "division by zero"
  stack_overflow   | "the stack is full"
}

type Frame { function: FunctionId, base: Size, next: Size = 0 }
type Stack { words: List<Word> = [] }

// Counts work, which is instructions, and the words or bytes that they copy or compare. Popping a
// word counts nothing, since pushing it did. Counting each instruction would be slow, so they're
// counted a loop's round or a function at a time.
type Meter { work_left: Int = work_between_flushes }

inline fn Meter.count<E>(edit self, work: Int, flush: fn() fails E) {
  @work_left -= work
  if @work_left < 0 {
    @work_left = work_between_flushes
    flush()
  }
}

// Runs main, and passes each line that it prints to `print`. It calls `flush` many times a second,
// whatever the program is doing. If either fails, the program stops.
pub fn run<E>(functions: [Function], print: fn(Str) fails E, flush: fn() fails E) {
  var stack = Stack {}, callers = List<Frame>(), meter = Meter {}
  var frame = stack.enter(functions, concrete.main_id)
  loop {
    function = functions[frame.function]
    instruction = function.instructions[frame.next]
    frame.next += 1
    match instruction {
      :push(word) => stack.words.push(word)
      // Most values are one word, and this is quicker than the loop.
      :load(offset, 1) => {
        stack.check_room(1)
        stack.words.push(stack.words[frame.base + offset])
      }
      :load(offset, words) => {
        meter.count(words, flush)
        stack.check_room(words)
        for i in 0..words { stack.words.push(stack.words[frame.base + offset + i]) }
      }
      :load_captured(offset, words) => {
        meter.count(words, flush)
        stack.load_captured(frame.base, offset, words)
      }
      :make_closure(id, captures) => {
        meter.count(captures.sum(place => place.words), flush)
        stack.make_closure(frame.base, id, captures)
      }
      :store(offset, words) => for i in reverse 0..words {
        word = stack.pop()
        stack.words[frame.base + offset + i] = word
      }
      :keep_field(words_before, words, words_after) => {
        meter.count(words, flush)
        end = stack.words.size - words_after
        stack.words.truncate(end)
        stack.words.remove_range(end - words - words_before, end - words)
      }
      :wrap(words) => {
        item = stack.words.split_off(stack.words.size - words)
        stack.words.push(:present(Frozen.of(item)))
      }
      :unwrap_or_jump(target) => if stack.pop() is :present(item) {
        meter.count(item.size, flush)
        stack.words.extend(item)
      } else {
        frame.next = target
      }
      :jump(target) => {
        if target < frame.next { meter.count(frame.next - target, flush) }
        frame.next = target
      }
      :jump_unless(target) => if stack.pop() is :bool(false) { frame.next = target }
      :operate(:print) => print(as_text(stack.pop()))
      :operate(operator) => stack.operate(operator, bytes => meter.count(bytes, flush))
      :call(callee) => {
        meter.count(functions[callee].instructions.size, flush)
        suspend(edit callers, frame)
        frame = stack.enter(functions, callee)
      }
      :call_value(argument_words) => {
        suspend(edit callers, frame)
        callee = stack.callee_below(argument_words)
        meter.count(functions[callee].instructions.size, flush)
        frame = stack.enter(functions, callee)
      }
      :leave => {
        meter.count(frame.next + stack.words.size - frame.base, flush)

        // The result is above the frame, and takes its place.
        stack.words.remove_range(frame.base, frame.base + function.frame_words)
        frame = callers.pop() else return
      }
    }
  }
}

fn suspend(edit callers: List<Frame>, caller: Frame) {
  if callers.size == max_calls { fail Fault.stack_overflow }
  callers.push(caller)
}

fn Stack.pop(edit self) -> Word {
  @words.pop() else panic("checked code pushes before it pops")
}

fn Stack.check_room(self, words: Size) {
  if @words.size + words > max_stack_words { fail Fault.stack_overflow }
}

// Returns the function that a value calls, and leaves just what that function takes.
fn Stack.callee_below(edit self, argument_words: Size) -> FunctionId {
  at = @words.size - argument_words - 1
  if @words[at] is :closure(closure) { return closure.function }
  :function(id) = @words.remove(at) else panic("the checker found this to be a function")
  id
}

fn Stack.load_captured(edit self, base: Size, offset: Size, words: Size) {
  @check_room(words)
  closure = as_closure(@words[base])
  @words.extend(closure.captured[offset..offset + words])
}

fn Stack.make_closure(edit self, base: Size, function: FunctionId, places: [Place]) {
  own = @words[base..]
  var captured = List<Word>()
  for place in places {
    end = place.offset + place.words
    if place.is_captured {
      captured.extend(as_closure(own[0]).captured[place.offset..end])
    } else {
      captured.extend(own[place.offset..end])
    }
  }

  @words.push(:closure(Frozen.of(Closure { function, captured })))
}

// Starts a call, whose arguments are on top of the stack.
fn Stack.enter(edit self, functions: [Function], id: FunctionId) -> Frame {
  base = @words.size - functions[id].argument_words
  variable_words = functions[id].frame_words - functions[id].argument_words
  @check_room(variable_words)
  @words.grow_by(variable_words, :absent)
  Frame { function: id, base }
}

// Without `inline`, this stays out of the main loop, and arithmetic is slower.
inline fn Stack.operate<E>(edit self, operator: Operator, count_bytes: fn(Int) fails E) {
  last = @pop()
  if operator.operand_count == 1 { return @words.push(unary(operator, last)) }
  top = @words.size - 1
  if last is :text(right) {
    count_bytes(bytes_read(operator, as_text(@words[top]), right))
  }

  @words[top] = binary(operator, @words[top], last)
}

fn bytes_read(operator: Operator, left: Str, right: Str) -> Int {
  if operator is :join { left.size + right.size } else { min(left.size, right.size) }
}

fn unary(operator: Operator, operand: Word) -> Word {
  match (operator, operand) {
    (:invert, :bool(value)) => :bool(not value)
    (:negate, :int(value)) => arithmetic(:subtract, 0, value)
    (:to_text, :int(value)) => :text(Frozen.of("{value}"))
    else => panic("the checker allows no other operand")
  }
}

fn binary(operator: Operator, left: Word, right: Word) -> Word {
  match operator {
    :equal => :bool(left == right)
    :unequal => :bool(left != right)
    :less => :bool(is_less(left, right))
    :greater => :bool(is_less(right, left))
    :at_most => :bool(not is_less(right, left))
    :at_least => :bool(not is_less(left, right))
    :join => :text(Frozen.of("{as_text(left)}{as_text(right)}"))
    else => arithmetic(operator, as_int(left), as_int(right))
  }
}

fn is_less(left: Word, right: Word) -> Bool {
  if left is :int(value) { value < as_int(right) } else { as_text(left) < as_text(right) }
}

fn arithmetic(operator: Operator, left: Int, right: Int) -> Word {
  if right == 0 and operator is :divide | :remainder { fail Fault.division_by_zero }
  exact = match operator {
    :add => i128(left) + right
    :subtract => i128(left) - right
    :multiply => i128(left) * right
    :divide => i128(left) / right
    :remainder => i128(left) % right
    else => panic("no other operator is arithmetic")
  }

  :int(Int.of(exact) else fail Fault.overflow)
}

fn as_int(word: Word) -> Int {
  :int(value) = word else panic("the checker found this to be an Int")
  value
}

fn as_text(word: Word) -> Str {
  :text(value) = word else panic("the checker found this to be a Text")
  value
}

fn as_closure(word: Word) -> Frozen<Closure> {
  :closure(closure) = word else panic("an anonymous function's frame begins with its closure")
  closure
}
