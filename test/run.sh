#!/bin/sh
# Runs the built program, $PROGRAM, on a small log and on large ones. It starts in an empty folder.
set -eu

# Runs the program, saves what it prints in the files out and err, and checks its exit code.
check() {
  wanted=$1
  shift
  code=0
  "$PROGRAM" "$@" > out 2> err || code=$?
  [ "$code" = "$wanted" ] || { echo "$*: exited with $code, not $wanted"; head err; exit 1; }
}

same() {
  [ "$1" = "$2" ] || { printf 'got:\n%s\nexpected:\n%s\n' "$1" "$2"; exit 1; }
}

printf 'resin acetone water\nB-72 yes no\nepoxy no no\n' > table

printf 'T-1 jaw apply B-72 in acetone\n' | check 0 table
same "$(cat out err)" 'Specimen T-1
  jaw: current consolidant B-72
    line 1: B-72 in acetone

1 step accepted, 0 rejected, 0 malformed'

check 2 table missing
same "$(cat out err)" 'adhesive-log: missing: no such file or folder'

# A report that's lost isn't a success.
if [ -c /dev/full ]; then
  code=0
  "$PROGRAM" table < /dev/null > /dev/full 2> err || code=$?
  same "$code $(cat err)" '2 adhesive-log: standard output: the disk is full'
fi

# One layer is buried under 10,000 others.
awk 'BEGIN {
  print "T-1 jaw apply B-72"
  for (i = 0; i < 10000; i++) print "T-1 jaw apply epoxy"
  print "T-1 jaw wash with acetone"
  print "T-1 jaw wash with acetone dissolving 1"
}' > deep
check 1 table deep
same "$(cat err)" \
  "deep:10002: rejected: T-1, jaw: acetone would dissolve the B-72 from line 1, which isn't declared"
same "$(grep -c '^    line .*: epoxy$' out) $(grep -c B-72 out)" '10000 0'

# A collection of 20,000 specimens has five joints on each, and three steps on each joint.
awk 'BEGIN {
  for (i = 0; i < 100000; i++) {
    joint = "T-" (i % 20000) " joint-" int(i / 20000)
    print joint, "apply B-72 in acetone"
    print joint, "apply epoxy"
    print joint, "wash with acetone dissolving", 3 * i + 1
  }
}' > wide
check 0 table wide
same "$(grep -c '^Specimen' out) $(grep -c 'current consolidant epoxy$' out)" '20000 100000'
same "$(tail -n 1 out)" '300,000 steps accepted, 0 rejected, 0 malformed'

# The same collection is registered, and each joint is then mistyped once and registered again.
awk 'BEGIN {
  for (i = 0; i < 100000; i++) {
    joint = "T-" (i % 20000) " joint-" int(i / 20000)
    print joint, "register"
    print joint, "apply B-72"
    print joint "x", "wash with acetone"
    print joint, "register"
  }
}' > registered
check 1 table registered
same "$(grep -c 'current consolidant B-72$' out) $(grep -c 'no consolidant' out)" '100000 0'
same "$(tail -n 1 out)" '200,000 steps accepted, 200,000 rejected, 0 malformed'
same "$(tail -n 2 err)" \
  "registered:399999: rejected: T-19999, joint-4x: this joint isn't registered
registered:400000: rejected: T-19999, joint-4: this joint already exists, as joint-4 from line 399997"

# Advice on the wide collection lists water and acetone for each joint's epoxy.
check 0 --safe table wide
same "$(grep -c '^    safe solvents: acetone, water$' out)" 100000

# One argument can name about 20,000 lines. The plan for them is added to a log of 200,000 steps.
awk 'BEGIN {
  for (i = 0; i < 200000; i++) print "T-" (i % 20000), "joint-" int(i / 40000), "apply B-72"
}' > coated
check 1 --remove "$(seq -s , 1 20000)" table coated
same "$(wc -c < out) $(wc -l < err)" '0 20000'
same "$(tail -n 1 err)" 'no plan: line 20000: acetone would also dissolve the B-72 from line 40000'
check 0 --remove "$(seq -s , 1 10000),$(seq -s , 20001 30000)" table coated
same "$(tail -n 1 out)" 'T-9999 joint-0 wash with acetone dissolving 10000, 30000'
cat out >> coated
check 0 table coated
same "$(grep -c 'no consolidant' out) $(grep -c '^    line ' out)" '10000 180000'

# All 10,000 layers of one joint are asked for, and then all but the oldest.
awk 'BEGIN { for (i = 0; i < 10000; i++) print "T-1 jaw apply B-72" }' > pile
check 0 --remove "$(seq -s , 1 10000)" table pile
same "$(tail -n 1 out)" "T-1 jaw wash with acetone dissolving $(seq -s ', ' 1 10000)"
check 1 --remove "$(seq -s , 2 10000)" table pile
same "$(grep -c 'acetone would also dissolve the B-72 from line 1$' err) $(wc -l < err)" '9999 9999'

# The wide collection declares by name, and gets the same report.
check 0 table wide
mv out by-lines
sed 's/dissolving .*/dissolving b-72/' wide > named
check 0 table named
cmp out by-lines

# A name finds its layer under 10,000 others, and can't stand for those.
sed 's/dissolving 1$/dissolving B-72/; s/acetone$/water dissolving epoxy/' deep > named
check 1 table named
same "$(grep -c '^    line .*: epoxy$' out) $(grep -c B-72 out)" '10000 0'
same "$(cat err)" "named:10002: rejected: T-1, jaw: epoxy is declared, but the joint has more than \
one layer of that resin, so declare them by their lines: $(seq -s ', ' 2 10001)"

# Every step of the wide collection gets a comment, which hides a solvent only on a bare apply. The
# warnings change neither the report nor the advice.
sed 's/$/  # 5% in acetone/' wide > commented
for option in '' --safe; do
  check 0 $option table wide
  mv out uncommented
  check 0 $option table commented
  cmp out uncommented
  same "$(wc -l < err) $(tail -n 1 err)" \
    "100000 commented:299999: warning: the comment may hide a solvent or a step, and isn't checked"
done

# One comment has a million near misses and stray quotes before the step that it swallowed.
awk 'BEGIN {
  printf "T-1 jaw apply epoxy #"
  for (i = 0; i < 500000; i++) printf " in \"water glass\" apply \"it"
  print "T-1 jaw apply B-72"
}' > long
check 0 table long
same "$(cat err)" "long:1: warning: the comment may hide a solvent or a step, and isn't checked"
