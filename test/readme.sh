#!/bin/sh
# Adds the package to a new program, as README.md says to. Then runs each of its examples there, and
# checks that it prints the indented lines that follow it.
package=$PWD
readme=$package/README.md
count=$(grep -c '^```stet$' "$readme") || exit 1

folder=$(mktemp -d) || exit 1
trap 'rm -rf "$folder"' EXIT
cd "$folder" || exit 1
if ! output=$({ stet new . tool empty && stet add "$package" acme/refile; } 2>&1); then
  printf "couldn't add the package to a new program:\n%s\n" "$output"
  exit 1
fi

# These take an example's number.
code_of() {
  awk -v example="$1" '/^```/ { is_code = /stet/; seen += is_code; next }
    seen == example && is_code' "$readme"
}

output_of() {
  awk -v example="$1" '/^```/ { is_code = /stet/; seen += is_code }
    seen == example && !is_code && sub(/^    /, "")' "$readme"
}

status=0
for example in $(seq "$count"); do
  # The first example is a whole program, which ends with its main. Each other one replaces that.
  {
    [ "$example" = 1 ] || code_of 1 | sed '/^fn main/,$d'
    code_of "$example"
  } > src/main.stet

  expected=$(output_of "$example")
  if ! printed=$(stet run) || [ "$printed" != "$expected" ]; then
    printf 'example %s should print:\n%s\nbut it printed:\n%s\n' "$example" "$expected" "$printed"
    status=1
  fi
done

exit $status
