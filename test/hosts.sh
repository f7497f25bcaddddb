#!/bin/sh
# Builds the library, and runs the C++ tests, the demo and README.md's example. It runs in the
# package's folder.
set -eu

stet build --lib c housemates.stet -o dist/c

compile() {
  name=$1
  shift
  c++ -std=c++20 -Wall -Wextra -Werror "$@" -iquote dist/c "hosts/cpp/$name.cpp" \
    dist/c/libhousemates.a -pthread -o "dist/$name"
}

compile header_test -O1
dist/header_test

# Counting the library's memory takes its runtime.
cc -O1 -c dist/c/housemates_rt.c -o dist/housemates_rt.o
compile copies_test -O1 dist/housemates_rt.o
dist/copies_test

compile test -O1
dist/test

compile demo -O1
dist/demo > dist/diary.txt
grep -q "Ben invites Cleo to dinner for two" dist/diary.txt
grep -q "Ben leaves the half-cooked dinner at the stove" dist/diary.txt
grep -q "Cleo calls off dinner for two, since Ben has left" dist/diary.txt
grep -q "picks up the half-cooked dinner" dist/diary.txt
grep -q "finishes a meal" dist/diary.txt
grep -q "Ana finishes washing up" dist/diary.txt

# Prints README.md's block in this language.
readme_block() {
  sed -n "/^\`\`\`$1\$/,/^\`\`\`\$/p" README.md | sed '1d;$d'
}

readme_block cpp > dist/home.cpp
c++ -std=c++20 -Wall -Wextra -Werror -iquote dist/c -iquote hosts/cpp dist/home.cpp \
  dist/c/libhousemates.a -pthread -o dist/home
dist/home > dist/home.txt
readme_block text | diff - dist/home.txt
