// Numbers keys from 0, in the order in which they're first added.

pub type Catalog<K: Key + Copy + Owned> { pub readonly keys: List<K>, ids: Map<K, Size> }
  // No key has two numbers.
  claim every i in 0..@keys.size {
    every j in 0..i { @keys[i] != @keys[j] }
  }
  claim every id, key in @keys { @ids.get(key) == id }
  claim every key, id in @ids { id < @keys.size and @keys[id] == key }

pub fn Catalog.new() -> Catalog<K> { Catalog { keys: [], ids: Map() } }

// Returns the key's number, which is the next free one if the key is new.
pub fn Catalog.add(edit self, key: K) -> Size {
  claim result < @keys.size and @keys[result] == key
  claim @keys == if (old @keys).has(key) { old @keys } else { old @keys + [key] }

  if @ids.get(key) is some(id) { return id }
  id = @keys.size
  @ids[key] = id
  @keys.push(key)
  id
}

test "a key keeps its number" {
  var catalog = Catalog<Int>.new()
  expect [catalog.add(7), catalog.add(3), catalog.add(7)] == [0, 1, 0]
  expect catalog.keys == [7, 3]
}
