#!/bin/sh
# Builds the library for C, and runs each C program against it. It runs in the package's folder.
set -eu

stet build --lib c outbox.stet -o dist/c

# Takes a program's file, and then any flags to compile it with.
run() {
  file=$1
  name=$(basename "$file" .c)
  shift
  cc -O2 -Wall -Wextra -Werror "$@" -iquote dist/c "$file" dist/c/outbox_rt.c \
    dist/c/liboutbox.a -pthread -o "dist/$name"
  "dist/$name"
}

# The sanitizers catch a result that's freed twice, or never.
run hosts/c/api_test.c -fsanitize=address,undefined -fno-sanitize-recover=all
run hosts/c/cruise.c -fsanitize=address,undefined -fno-sanitize-recover=all
run hosts/c/load_test.c

# Prints README.md's block of this kind.
block() { awk -v kind="$1" '/^```/ { inside = $0 == "```" kind; next } inside' README.md; }

# Its example has to run as shown.
block c > dist/first.c
run dist/first.c > dist/first.txt
block text | diff - dist/first.txt
