// The search's answers are proved. This tests a shortcut, whose claims only say that it's safe.

fn row(name: Str) -> Row { [Fact { name, value: true }] }
fn rows_of(names: [Str]) -> Table { names.map(name => row(name)) }

test "the next tables are dropped while they have all of the rows" {
  kept: List<Table> = [rows_of(["a", "c"]), rows_of(["a", "b"])]
  var pending = kept + [rows_of(["a", "c"]), rows_of(["a", "b", "c", "d"])]
  drop_wider(edit pending, rows_of(["a", "c"]))
  expect pending == kept
}
