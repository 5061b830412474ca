#!/bin/sh
# Runs the tests of the C interface.
. test/common.sh
release_library
compile "$project/hosts/c/test_tunnel.c"
./test_tunnel || fail "test_tunnel exited with $?"
