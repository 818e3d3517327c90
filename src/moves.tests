import ./helpers { path }

fn move(from: Str, to: Str) -> Move { Move { from: path(from), to: path(to) } }

test "the reverse takes the last move back first" {
  expect reverse_of([move("b", "c"), move("A", "b")]) == [move("b", "A"), move("c", "b")]
  expect reverse_of([]).is_empty()
}
