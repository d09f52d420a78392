import ./samples { disk_named, layout_of, steps_text }

// Returns the steps, and then the blocks that are lost.
fn outcome(layout: Layout, failure: Failure = :machine("dead")) -> (Text, Text) {
  recovery = recover(layout, failure)
  (steps_text(layout, recovery.steps), recovery.lost.keys().join(" "))
}

test "a block comes back from its copy, and is lost without one" {
  expect outcome(layout_of(["dead:1 A B", "live:1 A"], [])) == ("A<A", "B")
}

test "copies that die together can't restore each other" {
  expect outcome(layout_of(["dead:1 A A", "dead:2 A", "live:1 B"], [])) == ("", "A")
}

test "parity restores one missing member, and the members restore parity" {
  expect outcome(layout_of(["dead:1 A", "live:1 B P"], ["P A B"])) == ("A<B+P", "")
  expect outcome(layout_of(["dead:1 P", "live:1 A B"], ["P A B"])) == ("P<A+B", "")
}

test "a copy is preferred to parity, even one that was only just restored" {
  expect outcome(layout_of(["dead:1 A", "live:1 A B P"], ["P A B"])) == ("A<A", "")
  expect outcome(layout_of(["dead:1 A", "dead:2 A", "live:1 B P"], ["P A B"])) == ("A<B+P A<A", "")
}

test "two unknowns stay lost, whatever number of groups with one parity block covers both" {
  expect outcome(layout_of(["dead:1 A B", "live:1 C P"], ["P A B C"])) == ("", "A B")
  expect outcome(layout_of(["dead:1 A P", "live:1 B"], ["P A B"])) == ("", "A P")
  expect outcome(layout_of(["dead:1 A B", "live:1 P P"], ["P A B"])) == ("", "A B")
  expect outcome(layout_of(["dead:1 A B", "live:1 P Q"], ["P A B", "Q A B"])) == ("", "A B")
}

test "each restored block can unlock another, against the order of the drawing" {
  layout = layout_of(["dead:1 A B C", "live:1 D P Q R"], ["P A B", "Q B C", "R C D"])
  expect outcome(layout) == ("C<D+R B<C+Q A<B+P", "")
}

test "parity that was restored by other parity can be used" {
  layout = layout_of(["dead:1 A P", "live:1 B C Q"], ["P A B", "Q P C"])
  expect outcome(layout) == ("P<C+Q A<B+P", "")
}

test "a pair of disks leaves the rest of their machines" {
  layout = layout_of(["attic:1 A", "attic:2 B", "desk:1 B C", "desk:2 P"], ["P A B"])
  expect outcome(layout, :pair(disk_named("attic:1"), disk_named("desk:1"))) == ("A<B+P B<B", "C")
}

test "one step restores all missing members, from the first readable parity blocks" {
  expect outcome(layout_of(["dead:1 B A", "live:1 R Q P C"], ["P,Q,R A B C"])) == ("A,B<C+P+Q", "")
  expect outcome(layout_of(["dead:1 A B P", "live:1 C Q R"], ["P,Q,R A B C"]))
    == ("A,B<C+Q+R P<A+B+C", "")
}

test "with too few different parity blocks, no member comes back" {
  expect outcome(layout_of(["dead:1 A B C", "live:1 P Q"], ["P,Q A B C"])) == ("", "A B C")
  expect outcome(layout_of(["dead:1 A B Q", "live:1 P P"], ["P,Q A B"])) == ("", "A B Q")
  expect outcome(layout_of(["dead:1 A B C", "live:1 P Q R"], ["P,Q A B C", "R A B C"]))
    == ("", "A B C")
}

test "a member with a readable copy isn't missing" {
  expect outcome(layout_of(["dead:1 A B C", "live:1 C P Q"], ["P,Q A B C"]))
    == ("A,B<C+P+Q C<C", "")
}

test "parity waits for its members, even where other parity would determine it" {
  expect outcome(layout_of(["dead:1 P Q A", "live:1 R"], ["P,Q,R A"])) == ("A<R P<A Q<A", "")
}

test "a member goes to the place whose turn it is, and the others to their first places" {
  // At their first turns, A and B wait for Q.
  layout = layout_of(["dead:1 A B Q B A", "live:1 P E S"], ["P,Q A B", "S Q E"])
  expect recover(layout, :machine("dead")).steps.map(step => step.targets)
    == [[2], [0, 3], [4], [1]]
}

expect outcome(layout_of(["dead:1", "live:1 A"], [])) == ("", "")
