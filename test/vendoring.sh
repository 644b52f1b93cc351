#!/bin/sh
# Builds planners in a module of their own, with its dependencies vendored. It starts in the project's
# folder, and works on a copy of go/, since test/hosts.sh builds there at the same time.
set -eu

work=$(mktemp -d)
trap 'rm -rf "$work"' EXIT
mkdir -p "$work/go" "$work/planner/thursday"
cp go/go.mod go/*.go go/*.c "$work/go"
stet build lockers.stet --lib c -o "$work/go/lib"

# Prints the block in README.md that begins with this line.
block() {
  awk -v first="$1" '$0 == first { inside = 1 } inside && /^```$/ { exit } inside' README.md
}

# One planner is the demo, and the other is README.md's example, just as it's shown.
cp go/cmd/thursday/main.go go/cmd/thursday/neighborhood.go "$work/planner/thursday"
block 'module planner' | sed 's|PATH|..|' > "$work/planner/go.mod"
block 'package main' > "$work/planner/main.go"
block 'site 0 Mon 09:00 to Mon 17:00' > "$work/shown"
cd "$work/planner"

go run . | diff ../shown -
go build -mod=mod -o ../unvendored ./thursday

# The vendored copy has to be all that a build needs.
go mod vendor
rm -r ../go
go build -mod=vendor -o ../vendored ./thursday
for seed in 0 1 2 3 4 5 6 7 8 9; do
  ../unvendored -seed "$seed" > ../expected
  ../vendored -seed "$seed" | diff ../expected -
done

go run -mod=vendor . > ../printed
diff ../shown ../printed
test "$(wc -l < ../printed)" -eq 2
