#!/bin/sh
# Builds the library for C++, and runs the C++ tests and the demo. It runs in the package's folder.
set -eu

build='stet build --lib c beats.stet -o dist/c'
$build

compile() {
  c++ -std=c++17 -O2 -Wall -Wextra -Werror -Idist -Idist/c -Ihosts/cpp \
    "hosts/cpp/$1.cpp" dist/c/libbeats.a -pthread -o "dist/$1"
}

# Players copy the README's examples, so they're tried just as they're printed. This prints the block
# that's in language $1 and has number $2 among those.
readme_block() {
  awk -v fence="\`\`\`$1" -v wanted="$2" \
    '/^```/ { inside = $0 == fence && ++seen == wanted; next } inside' README.md
}

# The first program's commands are run too, but for the one that has built the library already.
readme_block cpp 1 > dist/first.cpp
readme_block sh 1 | grep -vxF "$build" | sed 's| first.cpp | dist/first.cpp |' > dist/first.sh
sh -e dist/first.sh > dist/first.txt
readme_block text 1 | diff - dist/first.txt
test -s dist/first.txt

readme_block cpp 2 > dist/readme_example.hpp
compile tests
dist/tests

compile demo
dist/demo > dist/demo.txt
# The last hi-hat dies away at 65.82 s, and the silence has to last for 1.5 s.
grep -v 'beat at' dist/demo.txt > dist/notices.txt
diff - dist/notices.txt <<'END'
   3.50 s  found the pulse, 120 BPM
  60.00 s  lost the pulse: seek
  63.50 s  found the pulse, 120 BPM
  67.32 s  lost the pulse: silence
END

# Each beat is one sample of 0.5 as a little-endian float, and then 3,999 of silence.
for _ in 1 2 3 4 5 6 7 8 9 10; do
  printf '\000\000\000\077'
  head -c 15996 /dev/zero
done > dist/clicks.f32
dist/demo 8000 1 < dist/clicks.f32 > dist/clicks.txt
grep -q 'found the pulse, 120 BPM' dist/clicks.txt
grep -q 'beat at 4\.50' dist/clicks.txt

dist/demo 8000 1 117.5 < dist/clicks.f32 > dist/hinted.txt
grep -q ' 1\.5. s  found the pulse, 120 BPM' dist/hinted.txt
grep -q 'beat at 2\.00' dist/hinted.txt

for hint in 59.9 200.1 nan inf fast 120x ''; do
  if dist/demo 8000 1 "$hint" < /dev/null 2> dist/error.txt; then exit 1; fi
  grep -q 'a hint must be a number from slowest_bpm to fastest_bpm' dist/error.txt
done

if dist/demo 44100 0 < /dev/null 2> dist/error.txt; then exit 1; fi
grep -q 'channels must be from 1 to 32' dist/error.txt
