import ./rebuild { recover }
import ./samples { layout_of, steps_text }

// Returns the steps for the loss of the machine "dead".
fn order_for(wanted: [Label], layout: Layout) -> Text {
  steps_text(layout, put_first(layout, Set.of(wanted), recover(layout, :machine("dead")).steps))
}

test "the wanted blocks come first, with their extra copies, and each part keeps its order" {
  layout = layout_of(["dead:1 A B C D B", "live:1 A B C D"], [])
  expect order_for([], layout) == "A<A B<B C<C D<D B<B"
  expect order_for(["D", "B"], layout) == "B<B D<D B<B A<A C<C"
}

test "a solve counts if any of its targets is wanted, and a recompute doesn't" {
  layout = layout_of(["dead:1 S C A B", "live:1 C D P Q"], ["P,Q A B", "S D"])
  expect order_for([each("A", "B"), "D"], layout) == "A,B<P+Q S<D C<C"
}

test "wanting a block that survived, or one that's lost, moves nothing" {
  layout = layout_of(["dead:1 A B L", "live:1 A C P"], ["P B C"])
  expect order_for([each("C", "L")], layout) == "A<A B<C+P"
}

test "a step takes along the whole chain that it depends on, and nothing else" {
  layout = layout_of(["dead:1 X C Y B A", "live:1 X Y D P Q R"], ["P A B", "Q B C", "R C D"])
  expect order_for(["A"], layout) == "C<D+R B<C+Q A<B+P X<X Y<Y"
  expect order_for(["B"], layout) == "C<D+R B<C+Q X<X Y<Y A<B+P"
}

test "a step that's taken along keeps its place among the wanted ones" {
  layout = layout_of(["dead:1 X B T A", "live:1 X B T P"], ["P A B"])
  expect order_for(["A", "T"], layout) == "B<B T<T A<B+P X<X"
}

test "only the copy that's read is taken along" {
  expect order_for(["A"], layout_of(["dead:1 B B A", "live:1 B P"], ["P A B"])) == "B<B A<B+P B<B"
  expect order_for(["A"], layout_of(["live:1 B P", "dead:1 B B A"], ["P A B"])) == "A<B+P B<B B<B"
}

test "a recompute comes first if a wanted block is solved from its parity" {
  layout = layout_of(["dead:1 X P A", "live:1 X B Q"], ["P B", "Q P A"])
  expect order_for(["A"], layout) == "P<B A<P+Q X<X"
}
