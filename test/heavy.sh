#!/bin/sh
# Runs the benchmark's loads at full size, in an optimized build and on real threads. The digests are
# those of the package as it was before it was tuned, when it handled every event in turn.
set -eu

folder=$(mktemp -d)
trap 'rm -r "$folder"' EXIT
stet build bench/heavy.stet -o "$folder/heavy"
for load in long sweep hand unusual; do "$folder/heavy" "$load"; done > "$folder/digests"

diff - "$folder/digests" <<'END'
30 million jobs on 4 cores: 15744211974699280802
30 million jobs on 16 cores: 6343473170973096267
30 million jobs on 64 cores: 8523519023804074922
20,000 sets: 14447514333553902348
50 million handoffs on 4 cores: 9060344115510919757
50 million handoffs on 64 cores: 10336570959110067128
20,000 sets for 100 ticks: 9428728650854301045
one event at a time: 17095066837549901843
1,024 cores: 6676496337919301206
64 cores on one lock: 5688796057958203709
13 tasks a core: 16662817613241510089
41 tasks a core: 8759426949762330130
END
