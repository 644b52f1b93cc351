#!/bin/sh
# Builds a planner in a module of its own, with its dependencies vendored. It starts in the project's
# folder, and works on a copy of go/, since test/hosts.sh builds there at the same time.
set -eu

work=$(mktemp -d)
trap 'rm -rf "$work"' EXIT
mkdir "$work/go" "$work/planner"
cp go/go.mod go/*.go go/*.c "$work/go"
stet build lockers.stet --lib c -o "$work/go/lib"

# The planner is README.md's first example of a call.
awk '/^```go$/ { inside = 1; next } inside && /^```$/ { exit } inside' README.md > "$work/example"
cd "$work/planner"
printf 'module planner\n\ngo 1.23\n\nrequire lockers v0.0.0\n\nreplace lockers => ../go\n' > go.mod
{
  echo 'package main; import ("fmt"; "lockers"; "log"; "time"); func main() {'
  cat ../example
  echo '}'
} > main.go

go mod vendor
go run -mod=vendor . > ../printed
sed -n 's|^// site|site|p' ../example | diff - ../printed
test "$(wc -l < ../printed)" -eq 2
