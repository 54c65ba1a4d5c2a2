#!/bin/sh
set -e
# Builds the library for C, and runs the sample collector and the C tests against it.

stet build --lib c restorer.stet -o dist/c

build() {
  cc -O2 -Wall -Wextra -Werror -iquote dist/c "hosts/c/$1.c" dist/c/librestorer.a -pthread -o "dist/$1"
}

build collector
dist/collector > dist/collector.txt
diff hosts/c/collector.expected dist/collector.txt

build tests
dist/tests
