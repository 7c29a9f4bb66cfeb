#!/bin/sh
# Runs each example in README.md, and checks that it prints the indented lines that follow it.
mkdir -p tmp
program=tmp/readme.stet
trap 'rm -f $program' EXIT
count=$(grep -c '^```stet$' README.md) || exit 1
status=0

for example in $(seq "$count"); do
  # Inside its own folder, the package has no scope.
  awk -v example="$example" '/^```/ { is_code = /stet/; seen += is_code; next }
    seen == example && is_code' README.md | sed 's|^import acme/|import |' > $program

  expected=$(awk -v example="$example" '/^```/ { is_code = /stet/; seen += is_code }
    seen == example && !is_code && sub(/^    /, "")' README.md)

  if ! printed=$(stet run $program) || [ "$printed" != "$expected" ]; then
    printf 'example %s should print:\n%s\nbut it printed:\n%s\n' "$example" "$expected" "$printed"
    status=1
  fi
done

exit $status
