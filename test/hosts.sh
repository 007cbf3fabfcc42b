#!/bin/sh
set -eu
# Builds the library and its C callers, and tests them. It runs in the package's folder.

stet build --lib c readdress.stet -o dist/c
for program in api_test filter; do
  cc -O2 -Wall -Wextra -Werror -iquote dist/c "hosts/c/$program.c" dist/c/libreaddress.a -pthread \
    -o "dist/$program"
done

dist/api_test
python3 -B -m unittest discover -s hosts/c
