#!/bin/sh
# Builds the library for C, and runs each C program against it. It runs in the package's folder.
set -eu

stet build --lib c outbox.stet -o dist/c

# Takes a program's name, and then any flags to compile it with.
run() {
  name=$1
  shift
  cc -O2 -Wall -Wextra -Werror "$@" -iquote dist/c "hosts/c/$name.c" dist/c/outbox_rt.c \
    dist/c/liboutbox.a -pthread -o "dist/$name"
  "dist/$name"
}

# The sanitizers catch a result that's freed twice, or never.
run api_test -fsanitize=address,undefined -fno-sanitize-recover=all
run cruise -fsanitize=address,undefined -fno-sanitize-recover=all
run load_test
