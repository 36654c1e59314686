#!/bin/sh
# Releases programs that use the package, in a project of their own, and checks what each prints.
# Such a release proves some of the package's claims again, with fewer facts than the package's own
# proofs have, so it can fail where those pass.
set -eu

package=$PWD
project=$(mktemp -d)
trap 'rm -rf "$project"' EXIT
cd "$project"
stet new . tool empty > /dev/null 2>&1
stet add "$package" local/meander > /dev/null 2>&1
status=0

# Releases src/main.stet. The arguments are its name, and what it should print.
release() {
  if ! log=$(stet release 2>&1); then
    printf '%s\n' "$1 wasn't released:" "$log"
    status=1
  elif ! printed=$(out/main) || [ "$printed" != "$2" ]; then
    printf '%s\n' "$1 printed:" "$printed" "and not:" "$2"
    status=1
  fi
}

# Reads lines of the form `expression => value`, and releases a program that prints them all.
release_calls() {
  calls=$(cat)
  {
    printf 'import local/meander\n\nfn main() {\n'
    echo "$calls" | sed 's/\(.*\) => .*/  Console.print("{\1}")/'
    echo '}'
  } > src/main.stet
  release "$1" "$(echo "$calls" | sed 's/.* => //')"
}

# Prints a block of one of README.md's examples. The arguments are the example's number, and `stet`
# for its program or `text` for what that prints.
example() {
  awk -v wanted="$1" -v fence="\`\`\`$2" '
    $0 == "```stet" { number++ }
    /^```/ { is_inside = number == wanted && $0 == fence; next }
    is_inside
  ' "$package/README.md"
}

examples=$(grep -c '^```stet$' "$package/README.md")
for number in $(seq "$examples"); do
  example "$number" stet > src/main.stet
  release "README.md's example $number" "$(example "$number" text)"
done

route='meander.rectangle(4, 4)'
mask='meander.Mask.parse("#")'
plan="meander.plan($mask)"
origin='meander.Cell { x: 0, y: 0 }'
job="meander.job($plan, $origin)"
section='meander.Section { start: 1, end: 4 }'

# Each call in README.md's table of calls.
table="$route.size() => 16
meander.Mask.new(3, 2, (column, row) => column == row).columns => 3
$mask.rows => 1
$plan.routes.size => 1
meander.plan($mask, :straight_runs).routes.size => 1
$plan.locate($origin)?.step == 0 => true
$route.cell_at(15)?.x == 3 => true
$route.step_at($origin) == 0 => true
$route.sections(3).size => 3
$route.sections_of_at_most(3).size => 6
$route.cells().count() => 16
$route.cells_in($section).list().size => 3
$route.strokes().count() => 13
$route.strokes_in($section).list().size => 2
$job.passes[0].route_index => 0
$job.passes[0].route.size() => 4
$job.passes[0].steps.end => 4
$job.size() => 4
$job.cell_at(1)?.x == 1 => true
$job.step_at($origin) == 0 => true
$job.sections(3).size => 3
$job.sections_of_at_most(3).size => 2
$job.moves().count() => 4
$job.moves_in($section).list().size => 3"

release_calls "A program with every call" <<END
$table
END

# Which claims a release proves depends on what the program calls. So a call may fail alone, even
# though it passes among the others.
while read -r call; do
  release_calls "A program with just $call" <<END
$call
END
done <<END
$table
END

# A program's own claims bring in more of the package's.
cat > src/main.stet <<'END'
import local/meander { Cell, Job, Mask, Route }

fn first_cell(route: Route) -> Cell? {
  claim result == route.cell_at(0)

  var strokes = route.strokes()
  strokes.next()?.from
}

fn first_pen(job: Job) -> Cell? {
  claim if result is some(pen) { pen == job.home() }

  var moves = job.moves()
  moves.next()?.from
}

fn main() {
  home = Cell { x: 0, y: 0 }
  job = meander.job(meander.plan(Mask.parse("#")), home)
  Console.print("{first_cell(meander.rectangle(4, 4)) == home and first_pen(job) == home}")
}
END
release "A program with claims of its own" true

exit $status
