#!/bin/sh
# Builds the library for C, and runs each C program against it. It runs in the package's folder.
set -eu

stet build --lib c outbox.stet -o dist/c

# The sanitizers catch a result that's freed twice, or never.
run() {
  cc -O2 -Wall -Wextra -Werror -fsanitize=address,undefined -fno-sanitize-recover=all \
    -iquote dist/c "hosts/c/$1.c" dist/c/outbox_rt.c dist/c/liboutbox.a -pthread -o "dist/$1"
  "dist/$1"
}

run api_test
run cruise
