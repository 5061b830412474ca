#!/bin/sh
# Checks the claims that the C header lists.
. test/common.sh
release_library

# The header has to agree with README.md about what's proved.
expect_line 'the header lists proved claims' 'Claims proved' < c/tunnel.h
if grep -A3 'not proved' c/tunnel.h; then fail "the header lists a claim that isn't proved"; fi

# Only a push moves a cart, and each call that can change a kiln has to claim its part of that.
awk '
  /^\/\/ - `/ { claims = claims $0 }
  /^static inline .*\(tunnel_Kiln \*self.*;$/ {
    calls++
    wanted = /tunnel_Kiln_push/ ? "is_pushed(" : "`is_unmoved(@carts, old @carts)`"
    if (!index(claims, wanted)) { print "no claim about the order of carts: " $0; failed = 1 }
  }
  !/^\/\// { claims = "" }
  END {
    if (calls < 9) { print "found only " calls + 0 " of the 9 calls that change a kiln"; failed = 1 }
    exit failed
  }
' c/tunnel.h || fail 'each call that changes a kiln claims to keep the order of carts'
