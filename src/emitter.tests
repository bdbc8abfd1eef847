import ./compiler

fn output(source: Str) -> Text { emit(compiler.compile(source)) }

test "each copy is written with its own name and concrete types" {
  expect output("""
    record Box[T] \{ item: T, next: Option[Box[T]] }
    fn single[T](item: T) -> Box[T] \{ Box(item: item, next: none) }
    fn main() \{ var text = single("a\\n").item; if let b = single(1).next \{ text = "" } }
    """)
    == """
      // Box[Text]: 2 words
      record Box_Text \{ item: Text, next: Option[Box_Text] }

      // Box[Int]: 2 words
      record Box_Int \{ item: Int, next: Option[Box_Int] }

      // single[Text]
      fn single_Text(item: Text) -> Box_Text \{
        Box_Text(item: item, next: none[Box_Text])
      }

      // single[Int]
      fn single_Int(item: Int) -> Box_Int \{
        Box_Int(item: item, next: none[Box_Int])
      }

      fn main() \{
        var text: Text = single_Text("a\\n").item
        if let b = single_Int(1).next \{
          text = ""
        }
      }

      """
}

test "parentheses are kept just where they're needed" {
  kept = "(not true) == (1 - (2 - 3) < -(4 + 5) * --6) or not (true and false)"
  expect output("fn main() \{ let a = {kept} }").contains("= {kept}\n")
  expect output("fn main() \{ let a = ((1 * 2) - 3) - (-4) }").contains("= 1 * 2 - 3 - -4\n")
}

test "a copy never takes a name that's in use" {
  text = output("""
    fn f[T](value: T) \{}
    fn f_Int() \{ print("1") }
    fn f_Int_2() \{ print("2") }
    fn main() \{ f(1); f_Int(); f_Int_2() }
    """)

  expect text.contains("  f_Int_3(1)\n  f_Int()\n  f_Int_2()\n")
}

test "copies whose names would be spelled alike are numbered" {
  text = output("""
    fn f[A, B](a: A, b: B) \{}
    fn f_Int[T](value: T) \{}
    fn main() \{ f(1, true); f_Int(true) }
    """)

  expect text.contains("  f_Int_Bool(1, true)\n  f_Int_Bool_2(true)\n")
}

test "a merged record goes by its survivor's name and fields" {
  expect output("""
    record Meters \{ length: Int }
    record Seconds \{ time: Int }
    fn main() \{ let sum = Meters(length: 1).length + Seconds(time: 2).time }
    """)
    == """
      // Meters: 1 word
      // also Seconds
      record Meters \{ length: Int }

      fn main() \{
        let sum: Int = Meters(length: 1).length + Meters(length: 2).length
      }

      """
}

test "a function type stays built in, with concrete parameters and a concrete result" {
  expect output("""
    record Rule[T] \{ test: fn(T, Rule[T]) -> fn(T) }
    fn main() \{ let rule = none[Rule[fn() -> Int]] }
    """)
    .contains("record Rule_fn_Int \{ test: fn(fn() -> Int, Rule_fn_Int) -> fn(fn() -> Int) }\n")
}

test "a call of a value stays one" {
  expect output("fn id[T](a: T) -> T \{ a } fn main() \{ (print)(id(to_text)((id[Int])(1))) }")
    .contains("  (print)(id_fn_Int_Text(to_text)((id_Int)(1)))\n")
}

test "a variable is renamed in just the copy where its type would make it hide a function" {
  text = output("""
    fn keep[T](print: T, print_2: Int) -> T \{ print("kept"); print }
    fn main() \{ keep(print, keep(1, 2))("a") }
    """)

  expect text.contains(`(print: Int, print_2: Int) -> Int {` + "\n  print(\"kept\")\n  print\n")
  expect text.contains(
    `(print_3: fn(Text), print_2: Int) -> fn(Text) {` + "\n  print(\"kept\")\n  print_3\n"
  )
}

test "a variable doesn't hide the copy or the survivor that's named in place of a function" {
  expect output("""
    fn id[T](a: T) -> T \{ a }
    fn one() -> Int \{ 1 }
    fn uno() -> Int \{ 1 }
    fn one_2() -> Int \{ 2 }
    fn main() \{
      var one = one()
      if let id_Int = some(uno) \{ one = id(id_Int()) + (one_2)() }
    }
    """)
    .ends_with("""
      fn main() \{
        var one_3: Int = one()
        if let id_Int_2 = some(one) \{
          one_3 = id_Int(id_Int_2()) + (one_2)()
        }
      }

      """)
}

test "an anonymous function is written in place, with concrete types" {
  expect output("""
    fn f[T](t: T) -> fn(T) -> fn() \{ fn(print: T) -> fn() \{ fn() \{ print("a"); let u = t } } }
    fn main() \{ f(main)(main)() }
    """)
    .starts_with("""
      // f[fn()]
      fn f_fn(t: fn()) -> fn(fn()) -> fn() \{
        fn(print_2: fn()) -> fn() \{
          fn() \{
            print("a")
            let u: fn() = t
          }
        }
      }
      """)
}

test "a call of type_name becomes its text, and only a copy that's a value gets a function" {
  expect output("""
    record Box[T] \{ item: T }
    fn main() \{
      let type_name_Box_Int = type_name[Box[Int]]
      print(type_name[Bool]() ++ type_name[Box[Int]]() ++ (type_name[Box[Int]])())
    }
    """)
    == """
      fn main() \{
        let type_name_Box_Int_2: fn() -> Text = type_name_Box_Int
        print("Bool" ++ "Box[Int]" ++ (type_name_Box_Int)())
      }

      // type_name[Box[Int]]
      fn type_name_Box_Int() -> Text \{
        "Box[Int]"
      }

      """
}
