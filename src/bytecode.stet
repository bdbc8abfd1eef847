// Turns a concrete program into instructions for a stack machine.
//
// The machine knows nothing of types. A record is just its fields' words, side by side on the
// stack, so each instruction that moves a value is told its size.
import ./concrete { InstanceId, Program }
import ./contents { Contents }
import ./generic { Code, UseId }
import ./syntax { Operator }

pub type FunctionId = Size  // A position in the list that `lower` returns.

pub type Word =
  | int(Int)
  | bool(Bool)
  | text(Frozen<Text>)
  | absent
  | present(Frozen<List<Word>>)
  | function(FunctionId)
  | closure(Frozen<Closure>)

// The value of an anonymous function.
pub data Closure { function: FunctionId, captured: List<Word> }

// Where a variable is: in the frame, or among the words that the running function captured.
pub data Place { is_captured: Bool, offset: Size, words: Size }

// An offset counts from the start of the frame, and a target is a position in the function.
pub type Instruction =
  | push(Word)
  | load(offset: Size, words: Size)
  | load_captured(offset: Size, words: Size)
  | make_closure(FunctionId, captures: Frozen<List<Place>>)
  | store(offset: Size, words: Size)
  | keep_field(words_before: Size, words: Size, words_after: Size)
  | wrap(words: Size)
  | unwrap_or_jump(target: Size)
  | jump(target: Size)
  | jump_unless(target: Size)
  | operate(Operator)
  | call(FunctionId)
  | call_value(argument_words: Size)  // The function value is just below its arguments.
  | leave

// A frame has the arguments, and then the variables. An anonymous function's first argument is its
// own closure, so what it captured takes no room on the stack.
pub data Function {
  argument_words: Size = 0,
  frame_words: Size = 0,
  instructions: List<Instruction> = [],
}

// Where the variables of one function, named or anonymous, are.
type Places {
  offsets: Map<UseId, Size> = Map(),
  captured_offsets: Map<UseId, Size> = Map(),
  captured_words: Size = 0,
}

type Builder {
  program: read Program,
  field_bounds: [List<Size>],  // For each instance.
  contents: read Contents,
  links: [InstanceId],
  places: Places = Places {},
  function: Function = Function {},
  first_inner: FunctionId,
  inner: List<Function> = [],  // The functions that this instance's code makes for itself.
}

// Returns an entry for each instance, which is empty unless that's a function in the output. The
// functions that aren't instances come after those.
pub fn lower(program: Program) -> List<Function> {
  field_bounds = program.ids().map(id => field_bounds_of(program, id))
  var functions = List.filled(program.instances.size, Function {})
  contents = Contents(program)
  for item in contents.items {
    id = item.id
    match item.form {
      :record => {}
      :constant(text) => functions[id].instructions = [:push(:text(text)), :leave]
      :function(body) => {
        links = program.instances[id].links
        var builder = Builder {
          program,
          field_bounds,
          contents,
          links,
          first_inner: functions.size,
        }

        for parameter in 0..program.definition_of(id).member_count { builder.reserve(parameter) }
        builder.lower_body(body)
        functions[id] = take builder.function
        functions.append(take builder.inner)
      }
    }
  }

  functions
}

// Returns the word at which each of a record's fields begins, and then the record's size.
fn field_bounds_of(program: Program, id: InstanceId) -> List<Size> {
  if program.definition_of(id).form is not :record { return [] }
  var bounds: List<Size> = [0], end: Size = 0
  for field in program.instances[id].links {
    end += program.instances[field].words
    bounds.push(end)
  }

  bounds
}

// Finishes a function whose frame has just its arguments so far.
fn Builder.lower_body(edit self, body: Code) {
  @function.argument_words = @function.frame_words
  @lower(body)
  @emit(:leave)
}

fn Builder.add_inner(edit self, take function: Function) -> FunctionId {
  @inner.push(function)
  @first_inner + @inner.size - 1
}

// Each built-in function takes one word.
fn wrapper_of(operator: Operator) -> Function {
  Function {
    argument_words: 1,
    frame_words: 1,
    instructions: [:load(0, 1), :operate(operator), :leave],
  }
}

fn Builder.words(self, use: UseId) -> Size { @program.instances[@links[use]].words }

fn Builder.emit(edit self, take instruction: Instruction) {
  @function.instructions.push(instruction)
}

fn Builder.here(self) -> Size { @function.instructions.size }

fn Builder.reserve(edit self, variable: UseId) {
  @places.offsets[variable] = @function.frame_words
  @function.frame_words += @words(variable)
}

// Returns where a variable is read from. One that this function didn't declare is captured.
fn Builder.place(edit self, variable: UseId) -> Place {
  words = @words(variable)
  if @places.offsets.get(variable) is some(offset) {
    return Place { is_captured: false, offset, words }
  }

  if @places.captured_offsets.get(variable) is some(offset) {
    return Place { is_captured: true, offset, words }
  }

  offset = @places.captured_words
  @places.captured_offsets[variable] = offset
  @places.captured_words += words
  Place { is_captured: true, offset, words }
}

fn Builder.store(edit self, variable: UseId) {
  offset = @places.offsets.get(variable) else panic("only a function's own variables are assigned")
  @emit(:store(offset, @words(variable)))
}

// Leaves room for a jump whose target isn't known yet.
fn Builder.gap(edit self) -> Size {
  @emit(:leave)
  @here() - 1
}

fn Builder.fill(edit self, gap: Size, take jump: Instruction) { @function.instructions[gap] = jump }

fn Builder.lower_all(edit self, codes: [Code]) {
  for code in codes { @lower(code) }
}

fn Builder.lower(edit self, code: Code) {
  match code {
    :literal(:int(value)) => @emit(:push(:int(value)))
    :literal(:bool(value)) => @emit(:push(:bool(value)))
    :literal(:text(value)) => @emit(:push(:text(Frozen.of(value))))
    :load(variable) => {
      Place { is_captured, offset, words } = @place(variable)
      @emit(if is_captured { :load_captured(offset, words) } else { :load(offset, words) })
    }
    :function(function) => @emit(:push(:function(@links[function])))
    :built_in_function(operator) => @emit(:push(:function(@add_inner(wrapper_of(operator)))))
    :anonymous(_, parameters, body) => @anonymous(parameters, body)
    :call(function, _) if @contents.text_for_call(@links[function]) is some(text) =>
      @emit(:push(:text(text)))
    :call(function, arguments) => {
      @lower_all(arguments)
      @emit(:call(@links[function]))
    }
    :call_value(function_type, function, arguments) => {
      @lower(function)
      @lower_all(arguments)
      parameters = @program.instances[@links[function_type]].links[..arguments.size]
      @emit(:call_value(parameters.sum(parameter => @program.instances[parameter].words)))
    }
    // All but the last statement of a block have the type Unit, and so leave nothing behind.
    :construct(_, parts) | :block(parts) => @lower_all(parts)
    :field(record_type, position, record) => {
      @lower(record)
      bounds = @field_bounds[@links[record_type]]
      (start, end) = (bounds[position], bounds[position + 1])
      @emit(:keep_field(start, end - start, @words(record_type) - end))
    }
    :absent(_) => @emit(:push(:absent))
    :present(item_type, item) => {
      @lower(item)
      @emit(:wrap(@words(item_type)))
    }
    :operate(:both, operands) => @branch(operands[0], operands[1], :literal(:bool(false)))
    :operate(:either, operands) => @branch(operands[0], :literal(:bool(true)), operands[1])
    :operate(operator, operands) => {
      @lower_all(operands)
      @emit(:operate(operator))
    }
    :branch(condition, then, otherwise) => @branch(condition, then, otherwise)
    :unwrap(variable, option, then, otherwise) => {
      @lower(option)
      test = @gap()
      @reserve(variable)
      @store(variable)
      @fill(test, :unwrap_or_jump(@alternatives(then, otherwise)))
    }
    :repeat(condition, body) => {
      start = @here()
      @lower(condition)
      test = @gap()
      @lower(body)
      @emit(:jump(start))
      @fill(test, :jump_unless(@here()))
    }
    :declare(variable, value) => {
      @lower(value)
      @reserve(variable)
      @store(variable)
    }
    :assign(variable, value) => {
      @lower(value)
      @store(variable)
    }
  }
}

fn Builder.anonymous(edit self, parameters: [UseId], body: Code) {
  outer_function = replace(edit @function, Function { frame_words: 1 })
  outer_places = replace(edit @places, Places {})
  for parameter in parameters { @reserve(parameter) }
  @lower_body(body)
  function = replace(edit @function, outer_function)
  places = replace(edit @places, outer_places)

  // The function around this one may have to capture these in turn.
  captures = places.captured_offsets.map((variable, _) => @place(variable))
  @emit(:make_closure(@add_inner(function), Frozen.of(captures)))
}

fn Builder.branch(edit self, condition: Code, then: Code, otherwise: read Code?) {
  @lower(condition)
  test = @gap()
  @fill(test, :jump_unless(@alternatives(then, otherwise)))
}

// Lowers the arms of an `if`, and returns where to go when the first is skipped.
fn Builder.alternatives(edit self, then: Code, otherwise: read Code?) -> Size {
  @lower(then)
  arm = otherwise else return @here()
  exit = @gap()
  second = @here()
  @lower(arm)
  @fill(exit, :jump(@here()))
  second
}
