import ./path
import ./pattern

test "only the shapes whose fixed segments agree are candidates" {
  var tree = Tree.new()
  for id, written in ["/", "/a/b", "/a/c", `/{x}/b`, `/{n:int}/b`, `/a/{r:rest}`, "/b", "/a/b/c"] {
    tree.insert(pattern.parse(written)[0], id)
  }

  expect tree.candidates(path.decode("/")) == [0]
  expect tree.candidates(path.decode("/a/b")).sorted() == [0, 1, 3, 4, 5]
  expect tree.candidates(path.decode("/a/d/e/f")).sorted() == [0, 5]
}
