#!/bin/sh
# Releases a separate program for each way of using the package that test/release.sh leaves out, and
# checks what it prints. Run it from the project's top.
set -eu

. test/caller-steps.sh

# Prints README.md's first example, with these lines in place of the one that simulates.
example_with() {
  first_block stet | sed '/simulate_for/,$d'
  printf '  %s\n' "$@"
  echo '}'
}

first_report > "$folder/expected"
example_with \
  'var run = lendlock.Simulation.new(set)' \
  'while run.next_event() is some(next) and next <= 999 { run.run_until(next) }' \
  'run.run_until(999)' \
  'Console.print("{lendlock.Report.of(run)}")' | release stepping

stet build demo/main.stet -o "$folder/own-demo"
"$folder/own-demo" > "$folder/expected"
sed 's|^import lendlock|import local/lendlock|' demo/main.stet | release demo

echo '[57, 50, 7]' > "$folder/expected"
example_with 'Console.print("{lendlock.bounds_of(set).filter_map(task => task.response)}")' |
  release bounds

printf 'lending(2, 0, 0)\nholding(2, 0)\n' > "$folder/expected"
example_with \
  'var scheduler = lendlock.Scheduler.new(set)' \
  'for task in [0, 2] {' \
  '  scheduler.wake(task)' \
  '  scheduler.request(task, 0)' \
  '}' \
  'scheduler.wake(1)' \
  'Console.print("{scheduler.activity(1)}")' \
  'scheduler.release(0)' \
  'Console.print("{scheduler.activity(1)}")' | release by-hand
