#!/bin/sh
# The last release before searches saved test/data/before_searches.tar.gz. It has clearance 1, with
# four screws in and four out, and then a loose hex key.
set -eu

archive=before_searches.tar.gz
. "$(dirname "$0")/data/serve.sh"

expect_old_certificate() {
  call clearances/certificate '{"number":1}' '"name":"Lena"' '"searches":[]}' \
    '"carried_in":4,"out":4,"not_found":0,"confirmed":0,"unaccounted":0,'
}

call account/sign_in '{"email":"ann@example.com","password":"a-long-password"}'
call status/current '{}' '"loose":1,"awaiting":0,"missing":0,"open_searches":0,'
call searches/list '{"page":1}' '"records":[]'
expect_old_certificate

call items/one '{"id":2}' '"item_id":2,"last_entry":4'
call searches/report_missing '{"seen":'"$(version)"',"quantity":1,"reason":"Dropped"}'
call searches/one '{"number":1}' '"name":"Hex key","brought_by":"Ann","quantity":1'
call status/current '{}' '"loose":0,"awaiting":0,"missing":1,"open_searches":1,'
expect_old_certificate

# A busy server may send a screen undrawn, so this has a few tries.
for _ in $(seq 10); do
  curl -fsS -b cookies -H accept:text/html "$URL/clearances/1" | sed 's/<!--[^>]*>//g' >page
  if grep -qF '>Every item above had been carried out, or confirmed as fixed to the model.<' page; then
    exit 0
  fi
  sleep 1
done
echo "the certificate doesn't have its old declaration"
exit 1
