#!/bin/sh
# Builds the library for C++, and runs the C++ tests. It runs in the package's folder.
set -eu

stet build --lib c beats.stet -o dist/c

compile() {
  c++ -std=c++17 -O2 -Wall -Wextra -Werror -Idist/c "hosts/cpp/$1.cpp" dist/c/libbeats.a -pthread -o "dist/$1"
}

compile tests
dist/tests
