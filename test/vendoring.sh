#!/bin/sh
# Builds planners in a module of their own, with its dependencies vendored. It starts in the project's
# folder, and works on a copy of go/, since test/hosts.sh builds there at the same time.
set -eu

work=$(mktemp -d)
trap 'rm -rf "$work"' EXIT
mkdir -p "$work/go" "$work/planner/thursday"
cp go/go.mod go/*.go go/*.c "$work/go"
stet build lockers.stet --lib c -o "$work/go/lib"

# One planner is the demo, and the other is README.md's first example of a call.
cp go/cmd/thursday/main.go go/cmd/thursday/neighborhood.go "$work/planner/thursday"
awk '/^```go$/ { inside = 1; next } inside && /^```$/ { exit } inside' README.md > "$work/example"
cd "$work/planner"
printf 'module planner\n\ngo 1.23\n\nrequire lockers v0.0.0\n\nreplace lockers => ../go\n' > go.mod
{
  echo 'package main; import ("fmt"; "lockers"; "log"; "time"); func main() {'
  cat ../example
  echo '}'
} > main.go

go build -mod=mod -o ../unvendored ./thursday

# The vendored copy has to be all that a build needs.
go mod vendor
rm -r ../go
go build -mod=vendor -o ../vendored ./thursday
for seed in 0 1 2 3 4 5 6 7 8 9; do
  ../unvendored -seed "$seed" > ../expected
  ../vendored -seed "$seed" | diff ../expected -
done

go run -mod=vendor . > ../printed
sed -n 's|^// site|site|p' ../example | diff - ../printed
test "$(wc -l < ../printed)" -eq 2
