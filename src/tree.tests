import ./path
import ./pattern

test "only the shapes whose fixed segments agree are candidates" {
  var tree = Tree.new()
  for id, written in ["/", "/a/b", "/a/c", `/{x}/b`, `/{n:int}/b`, `/a/{r:rest}`, "/b", "/a/b/c"] {
    tree.insert(pattern.parse(written)[0], id)
  }

  expect tree.candidates(path.decode("/")) == [0]
  expect tree.candidates(path.decode("/a/b")).sorted() == [0, 1, 3, 4, 5]
  expect tree.candidates(path.decode("/a/d/e/f")).sorted() == [0, 5]
}

test "a fixed segment is found among longer and shorter ones" {
  sizes = [3, 1, 300, 2, 40, 7, 5, 299, 4, 6]
  var tree = Tree.new()
  for id, size in sizes { tree.insert(pattern.parse("/" + "a".repeat(size))[0], id) }

  for id, size in sizes {
    expect tree.candidates(path.decode("/" + "a".repeat(size))) == [id]
  }

  expect tree.candidates(path.decode("/" + "a".repeat(each(8, 301)))).is_empty()
}

test "only the shapes whose fixed segments agree are neighbors" {
  var tree = Tree.new()
  for id, written in ["/", "/a/b", "/a/c", `/{x}/b`, `/a/{r:rest}`, "/b/c", "/a/b/c/d"] {
    tree.insert(pattern.parse(written)[0], id)
  }

  expect tree.neighbors(pattern.parse("/a/b")[0]).sorted() == [0, 1, 3, 4]
  expect tree.neighbors(pattern.parse(`/{x}/c`)[0]).sorted() == [0, 2, 4, 5]
  expect tree.neighbors(pattern.parse(`/{n:int}/b`)[0]).sorted() == [0, 3]
  expect tree.neighbors(pattern.parse(`/a/{r:rest}`)[0]).sorted() == [0, 1, 2, 3, 4, 6]
}
