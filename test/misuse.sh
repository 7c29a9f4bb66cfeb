#!/bin/sh
# Checks what a caller's program may do. Its lookup can read records but never alter them, and it
# can't get round Plan.new. A program that compiles is tried too, so a refusal is for its own line.
mkdir -p tmp
program=tmp/misuse.stet
trap 'rm -f $program' EXIT
status=0

# Takes a line for the lookup, and a line to run before the migration.
write_program() {
  cat > $program <<END
import io
import refile { Book, Plan }

port Ledger {
  has(id: Str) readonly -> Bool
  erase(id: Str)
}

type Rows { ids: Set<Text> = Set() }

Rows is Ledger {
  fn has(self, id: Str) -> Bool { @ids.has(id) }
  fn erase(edit self, id: Str) { @ids.retain(each => each != id) }
}

fn main() {
  var plan = Plan.new(Book { name: "old", codes: [] }, Book { name: "new", codes: [] }, [])
  var records = Map<Text, Bool>()
  $2
  with Ledger = Rows {} {
    _ = refile.migrate(plan, [], id => {
      $1
      :found([])
    })
  }
}
END
}

# Takes the codes of the errors that are expected, or "" for none, and then the program's lines.
expect() {
  write_program "$2" "$3"
  output=$(stet check $program 2>&1)
  exit_code=$?
  errors=$(echo "$output" | sed -n 's/.*: error: \([a-z-]*\):.*/\1/p' | sort -u)
  if [ "$errors" != "$1" ] || { [ -z "$1" ] && [ $exit_code != 0 ]; }; then
    printf 'expected %s for `%s`, but got:\n%s\n' "${1:-no error}" "$2$3" "$output"
    status=1
  fi
}

expect "" '_ = Ledger.has(id)'
expect "" '_ = records.has(id)'
expect "" '_ = io.read("ledger") catch _ { return :unavailable("unreadable") }'

expect effect-not-allowed 'Ledger.erase(id)'
expect capture-edited 'records[id] = true'
expect effect-not-allowed 'io.save("ledger", id) catch _ {}'
expect effect-not-allowed 'io.remove("ledger") catch _ {}'

expect private-field "" 'plan.new_book = plan.old_book'
expect private-field "" 'plan = Plan { old_book: plan.old_book, new_book: plan.old_book, mapping: [] }'

exit $status
