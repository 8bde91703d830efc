import ./shape { fits }
import ./slots { Kind, Range }

fn shape_of(before: [u8], kind: Kind, after: [u8]) -> List<Step> {
  [:param("x", Slot(copy before, kind, copy after))]
}

fn value_in(shape: [Step], segment: [u8]) -> Value? {
  // As in a request, a bad path never gets as far as a shape.
  segments = path.decode(path.encode([copy segment])) catch :dot_segment { return none }
  if fits(shape, path.Dotless(segments)) { read_params(shape, segments)[0].value } else { none }
}

fn segments_for(shape: [Step], value: Value) -> List<Segment> {
  write_params([copy shape], [Param { name: "x", value }])
}

test "a value is what's between the fixed text" {
  shape = shape_of("v", :int(Range { low: -5, high: 20 }), ".csv")
  expect value_in(shape, "v17.csv") == :int(17) and value_in(shape, "v-5.csv") == :int(-5)
  expect value_in(shape, each("v.csv", "17.csv", "v17", "V17.csv", "v07.csv", "v21.csv")) is none
  expect segments_for(shape, :int(-5)) == ["v-5.csv"]
  expect segments_for(shape, :int(21)) fails :bad_value("x")
}

test "the text before and the text after don't overlap" {
  shape = shape_of("ab", :text, "ba")
  expect value_in(shape, each("ab", "aba", "abba")) is none
  expect value_in(shape, "ababa") == :text("a")
  expect segments_for(shape, :text("")) fails :bad_value("x")
}

test "fixed text doesn't hide a value's dots" {
  shape = shape_of("@", :text, ".png")
  dots = each(".", "..", "../a", "a/.", "a/../b")
  expect value_in(shape, "@{dots}.png") is none
  expect segments_for(shape, :text(copy dots.bytes)) fails :bad_value("x")
  expect value_in(shape, "@.../a..png") == :text(".../a.")
}
