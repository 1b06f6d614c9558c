#!/bin/sh
# Runs README.md's examples as a newcomer would, and then with a teacher who may stop the bench.
set -eu
folder=tmp/readme
mkdir -p $folder

fail() {
  echo "$1" >&2
  exit 1
}

# Prints README.md's nth block of some language.
block() {
  awk -v fence="\`\`\`$1" -v wanted="$2" \
    '/^```/ { inside = $0 == fence && ++count == wanted; next } inside' README.md
}

examples=$(seq "$(grep -c '^```stet' README.md)")

# In a project that README.md's own commands make, each example prints just what's shown below it.
scratch=$(mktemp -d)
trap 'rm -rf "$scratch"' EXIT
block sh 1 | sed 's|PATH/TO/THIS/FOLDER|"$PACKAGE"|' > "$scratch/setup.sh"
(export PACKAGE="$PWD" && cd "$scratch" && sh -e setup.sh > /dev/null)
for example in $examples; do
  block stet $example > "$scratch/bench/src/main.stet"
  (cd "$scratch/bench" && echo | stet run) > $folder/printed
  block text $example | diff - $folder/printed || fail "example $example prints something else"
done

# Builds an example so that it reports each frame, and is stopped at the time in STOP_MS.
build() {
  block stet $1 |
    sed 's|school/feel|feel|; s|player\.step()|watched_step(edit player)|' > $folder/example_$1.stet
  cat >> $folder/example_$1.stet <<'STET'

fn watched_step(edit player: Player) -> Bool {
  if Env.get("STOP_MS") is some(time) and time.to_int() == player.time_ms {
    player.stop()
    Console.print("stopped at {player.time_ms}")
  }

  if not player.step() { return false }
  Console.print("frame {player.time_ms} {if player.is_stopped { "stopped" } else { "playing" }}")
  true
}
STET
  stet build $folder/example_$1.stet --dev -o $folder/example_$1 > /dev/null
}

# Leaves an example's frames in a file. Nobody answers if it asks a question.
run() {
  STOP_MS=$2 $folder/example_$1 < /dev/null > $folder/printed
  grep -E '^(frame|stopped at) ' $folder/printed > $folder/frames
}

# Callers copy the examples, so none may go on by itself after a stop, whenever that comes.
status=0
for example in $examples; do
  build $example
  run $example never
  for time in $(awk '/^frame/ && NR % 97 == 1 { print $2 } END { print $2 }' $folder/frames); do
    run $example $time
    if sed -n '/stopped/,$p' $folder/frames | grep -q playing; then
      echo "example $example, stopped at $time, plays again by itself" >&2
      status=1
      break
    fi
  done
done

[ $status = 0 ] || exit 1

run 2 never
[ "$(grep -c '^frame 500 playing' $folder/frames)" = 2 ] ||
  fail "example 2 should play twice before it waits for the teacher"

for example in 1 2; do
  run $example 100
  [ "$(sed -n '/^frame 131 /,$p' $folder/frames)" = "frame 131 stopped" ] ||
    fail "example $example, stopped at 100, should give its last frames at 131 and none after them"
done
