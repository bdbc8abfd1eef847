// The small runtime, which runs bytecode.
//
// What the main loop calls is `inline`, since programs run about a tenth slower without that.
import ./bytecode { Closure, Function, FunctionId, Instruction, Place, Word }
import ./concrete
import ./syntax { Operator }

// Endless recursion has to end in a message, and not by using up the computer's memory.
const max_calls = 1_000_000
const max_stack_words = 1 << 24

// This takes some milliseconds, so a line shows promptly, and flushes are too rare to cost much.
const work_between_flushes = 1 << 20

// A fault doesn't name its function, since merging may have put another in that one's place.
pub table Fault    | message: Str {
  overflow         | "a number doesn't fit in 64 bits"
  division_by_zero | "division by zero"
  stack_overflow   | "the stack is full"
}

type Frame { instructions: [Instruction], frame_words: Size, base: Size, next: Size = 0 }
type Stack { words: List<Word> = [] }

// Runs main, and passes each line that it prints to `print`. It calls `flush` many times a second,
// whatever the program is doing. If either fails, the program stops.
pub fn run<E>(functions: [Function], print: fn(Str) fails E, flush: fn() fails E) {
  var work_left = work_between_flushes
  execute(functions, print, work => {
    work_left -= work
    if work_left < 0 {
      work_left = work_between_flushes
      flush()
    }
  })
}

// Runs main, and tells `count` how much work it's doing.
//
// An instruction's work is 1, plus the words or bytes that it pushes, moves or compares. Each arm
// of the match gives that second number, usually from the method that does the work. Dropping a
// word counts nothing, since pushing it did.
inline fn execute<E>(functions: [Function], print: fn(Str) fails E, count: fn(Int) fails E) {
  var stack = Stack {}, callers = List<Frame>()
  var frame = stack.enter(functions[concrete.main_id])
  loop {
    instructions = frame.instructions
    instruction = instructions[frame.next]
    frame.next += 1
    work = match instruction {
      :push(word) => stack.push(word)
      // Most values are one word, and a fixed size is quicker.
      :load(offset, 1) => stack.load(frame.base + offset, 1)
      :load(offset, words) => stack.load(frame.base + offset, words)
      :store(offset, 1) => stack.store(frame.base + offset, 1)
      :store(offset, words) => stack.store(frame.base + offset, words)
      :load_captured(offset, words) => stack.load_captured(frame.base, offset, words)
      :make_closure(id, captures) => stack.make_closure(frame.base, id, captures)
      :keep_field(before, words, after) => stack.keep_field(before, words, after)
      :wrap(words) => stack.wrap(words)
      :unwrap_or_jump(target) => stack.unwrap() else frame.jump(target)
      :jump(target) => frame.jump(target)
      :jump_unless(target) => if stack.pop() is :bool(false) { frame.jump(target) } else { 0 }
      :operate(:print) => {
        line = stack.pop()
        print(as_text(line))
        as_text(line).size
      }
      :operate(operator) if stack.has_text_on_top() => {
        // Texts have no limit, so this one step can take seconds, and is counted before it starts.
        count(stack.bytes_read(operator))
        stack.operate(operator)
      }
      :operate(operator) => stack.operate(operator)
      :call(callee) => call(functions[callee], edit stack, edit frame, edit callers)
      :call_value(argument_words) => {
        callee = stack.callee_below(argument_words)
        argument_words + call(functions[callee], edit stack, edit frame, edit callers)
      }
      :leave => {
        result_words = stack.leave(frame)
        frame = callers.pop() else return
        result_words
      }
    }

    count(1 + work)
  }
}

// Both kinds of call come here, with their arguments on top of the stack.
inline fn call(
  callee: Function,
  edit stack: Stack,
  edit frame: Frame,
  edit callers: List<Frame>,
) -> Int {
  from callee, frame

  if callers.size == max_calls { fail Fault.stack_overflow }
  callers.push(frame)
  frame = stack.enter(callee)
  1 + callee.frame_words - callee.argument_words  // The caller, and the variables.
}

inline fn Frame.jump(edit self, target: Size) -> Int {
  @next = target
  0
}

// Makes a frame from the arguments on top of the stack, and room for the variables.
inline fn Stack.enter(edit self, function: Function) -> Frame {
  base = @words.size - function.argument_words
  variable_words = function.frame_words - function.argument_words
  @check_room(variable_words)
  @words.grow_by(variable_words, :absent)
  Frame { instructions: function.instructions, frame_words: function.frame_words, base }
}

// Ends a call. Its result is above its frame, and is moved down to take that place.
inline fn Stack.leave(edit self, frame: Frame) -> Int {
  @words.remove_range(frame.base, frame.base + frame.frame_words)
  @words.size - frame.base
}

// Returns the function that a value calls, and leaves just what that function takes.
inline fn Stack.callee_below(edit self, argument_words: Size) -> FunctionId {
  at = @words.size - argument_words - 1
  if @words[at] is :closure(closure) { return closure.function }
  :function(id) = @words.remove(at) else panic("the checker found this to be a function")
  id
}

inline fn Stack.check_room(self, words: Size) {
  if @words.size + words > max_stack_words { fail Fault.stack_overflow }
}

inline fn Stack.pop(edit self) -> Word {
  @words.pop() else panic("checked code pushes before it pops")
}

inline fn Stack.push(edit self, take word: Word) -> Int {
  @words.push(word)
  1
}

inline fn Stack.load(edit self, start: Size, words: Size) -> Int {
  @check_room(words)
  for at in start..start + words { @words.push(@words[at]) }
  words
}

inline fn Stack.store(edit self, start: Size, words: Size) -> Int {
  for at in reverse start..start + words {
    word = @pop()
    @words[at] = word
  }

  words
}

inline fn Stack.load_captured(edit self, base: Size, offset: Size, words: Size) -> Int {
  @check_room(words)
  closure = as_closure(@words[base])
  @words.extend(closure.captured[offset..offset + words])
  words
}

inline fn Stack.make_closure(edit self, base: Size, function: FunctionId, places: [Place]) -> Int {
  own = @words[base..]
  var captured = List<Word>()
  for place in places {
    end = place.offset + place.words
    if place.is_captured {
      captured.extend(as_closure(own[0]).captured[place.offset..end])
    } else {
      captured.extend(own[place.offset..end])
    }
  }

  words = captured.size
  @words.push(:closure(Frozen.of(Closure { function, captured })))
  words
}

inline fn Stack.keep_field(edit self, words_before: Size, words: Size, words_after: Size) -> Int {
  end = @words.size - words_after
  @words.truncate(end)
  @words.remove_range(end - words - words_before, end - words)
  words
}

inline fn Stack.wrap(edit self, words: Size) -> Int {
  item = @words.split_off(@words.size - words)
  @words.push(:present(Frozen.of(item)))
  words
}

// Replaces an Option with its item. If it has no item, it's just dropped, and this returns none.
inline fn Stack.unwrap(edit self) -> Int? {
  :present(item) = @pop() else return none
  @words.extend(item)
  item.size
}

inline fn Stack.operate(edit self, operator: Operator) -> Int {
  last = @pop()
  if operator.operand_count == 1 { return @push(unary(operator, last)) }
  top = @words.size - 1
  @words[top] = binary(operator, @words[top], last)
  1
}

inline fn Stack.has_text_on_top(self) -> Bool { @words[@words.size - 1] is :text(_) }

inline fn Stack.bytes_read(self, operator: Operator) -> Int {
  (left, right) = (as_text(@words[@words.size - 2]), as_text(@words[@words.size - 1]))
  if operator is :join { left.size + right.size } else { min(left.size, right.size) }
}

fn unary(operator: Operator, operand: Word) -> Word {
  match (operator, operand) {
    (:invert, :bool(value)) => :bool(not value)
    (:negate, :int(value)) => arithmetic(:subtract, 0, value)
    (:to_text, :int(value)) => :text(Frozen.of("{value}"))
    else => panic("the checker allows no other operand")
  }
}

inline fn binary(operator: Operator, left: Word, right: Word) -> Word {
  match operator {
    :equal => :bool(left == right)
    :unequal => :bool(left != right)
    :less => :bool(is_less(left, right))
    :greater => :bool(is_less(right, left))
    :at_most => :bool(not is_less(right, left))
    :at_least => :bool(not is_less(left, right))
    :join => :text(Frozen.of("{as_text(left)}{as_text(right)}"))
    else => arithmetic(operator, as_int(left), as_int(right))
  }
}

fn is_less(left: Word, right: Word) -> Bool {
  if left is :int(value) { value < as_int(right) } else { as_text(left) < as_text(right) }
}

fn arithmetic(operator: Operator, left: Int, right: Int) -> Word {
  if right == 0 and operator is :divide | :remainder { fail Fault.division_by_zero }
  exact = match operator {
    :add => i128(left) + right
    :subtract => i128(left) - right
    :multiply => i128(left) * right
    :divide => i128(left) / right
    :remainder => i128(left) % right
    else => panic("no other operator is arithmetic")
  }

  :int(Int.of(exact) else fail Fault.overflow)
}

fn as_int(word: Word) -> Int {
  :int(value) = word else panic("the checker found this to be an Int")
  value
}

fn as_text(word: Word) -> Str {
  :text(value) = word else panic("the checker found this to be a Text")
  value
}

fn as_closure(word: Word) -> Frozen<Closure> {
  :closure(closure) = word else panic("an anonymous function's frame begins with its closure")
  closure
}
