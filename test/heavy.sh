#!/bin/sh
# Runs the benchmark's loads at full size, in an optimized build and on real threads. The digests are
# those of a build with leaps and pieces turned off, which handled every event in turn.
set -eu

folder=$(mktemp -d)
trap 'rm -r "$folder"' EXIT
stet build bench/heavy.stet -o "$folder/heavy"
for load in long sweep hand unusual moves; do "$folder/heavy" "$load"; done > "$folder/digests"

diff - "$folder/digests" <<'END'
30 million jobs on 4 cores: 6531638262262673858
30 million jobs on 16 cores: 9305156743626582443
30 million jobs on 64 cores: 2010917970095323000
20,000 sets: 1390567416120758465
50 million handoffs on 4 cores: 9060344115510919757
50 million handoffs on 64 cores: 10336570959110067128
20,000 sets for 100 ticks: 9428728650854301045
one event at a time: 15434202495253531796
1,024 cores: 4686083234366212374
64 cores on one lock: 8959358850000360968
13 tasks a core: 2155798731062547658
41 tasks a core: 16542641604434082162
3 million jobs with moves on 4 cores: 10327483458176441689
the same with tasks' own costs: 2635860374950043860
3 million jobs with moves on 64 cores: 12817388934935705842
the same with tasks' own costs: 16680999731917540013
3 million jobs with moves on 1024 cores: 11651878835472712301
the same with tasks' own costs: 14714635113356122196
END
