// The variables that are visible at a place in a function's body.
import ./generic { UseId }

// Each list has the newest last.
pub type Scope { names: List<Text>, by_name: Map<Text, List<UseId>> }

pub fn Scope.new() -> Scope { Scope { names: [], by_name: Map() } }
pub fn Scope.size(self) -> Size { @names.size }

pub fn Scope.add(edit self, name: Str, id: UseId) {
  @names.push(name)
  @by_name.get_or_insert(name, []).push(id)
}

// Returns the newest variable with this name.
pub fn Scope.find(self, name: Str) -> UseId? { (try @by_name.get(name)).last() }

// Keeps just the oldest `size` variables.
pub fn Scope.truncate(edit self, size: Size) {
  for name in @names.split_off(size) {
    edit ids = @by_name.get(name) else panic("each name was added")
    _ = ids.pop()
  }
}

test "a variable is visible again once the one that hid it is gone" {
  var scope = Scope.new()
  for id, name in ["a", "b", "a", "a"] { scope.add(name, id) }
  expect scope.find("a") == 3 and scope.find("b") == 1
  scope.truncate(1)
  expect scope.find("a") == 0 and scope.find("b") is none
}
