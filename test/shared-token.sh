#!/bin/sh
set -e
# Staff mustn't be able to pass for headquarters, so a shared name or token is a bad setting.
for shared in sam:token-of-hq-for-tests hq:token-of-sam-for-tests; do
  status=0
  STAFF_TOKENS=sam:token-of-sam-for-tests HEADQUARTERS_TOKENS=$shared \
    timeout 20 "$PROGRAM" 2>log || status=$?
  test "$status" = 2
  grep -q "can't share a name or a token" log
done
