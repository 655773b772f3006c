#!/bin/sh
# The last release before searches saved test/data/before_searches.tar.gz. It has clearance 1, with
# four screws in and four out, and then a loose hex key.
set -eu

mkdir -m 700 data
tar -xzf "$(dirname "$0")/data/before_searches.tar.gz" -C data
SMTP=log timeout 60 "$PROGRAM" >log 2>&1 &
server=$!
trap 'kill $server; wait' EXIT

for _ in $(seq 200); do
  if grep -q '^ready' log; then break; fi
  sleep 0.1
done
cat log

# Makes a call, and expects its reply to have each of the texts that follow its arguments.
call() {
  curl -fsS -b cookies -c cookies -H content-type:application/json -H "origin: $URL" \
    "$URL/_calls/$1" -d "$2" >reply
  shift 2
  for text; do
    grep -qF "$text" reply || { echo "no $text in $(cat reply)"; exit 1; }
  done
}

expect_old_certificate() {
  call clearances/certificate '{"number":1}' '"name":"Lena"' '"searches":[]}' \
    '"carried_in":4,"out":4,"not_found":0,"confirmed":0,"unaccounted":0,'
}

call account/sign_in '{"email":"ann@example.com","password":"a-long-password"}'
call status/current '{}' '"loose":1,"awaiting":0,"missing":0,"open_searches":0,'
call searches/list '{"page":1}' '"records":[]'
expect_old_certificate

call searches/report_missing '{"seen":{"item_id":2,"last_entry":4},"quantity":1,"reason":"Dropped"}'
call searches/one '{"number":1}' '"name":"Hex key","brought_by":"Ann","quantity":1'
call status/current '{}' '"loose":0,"awaiting":0,"missing":1,"open_searches":1,'
expect_old_certificate

# A busy server may send a screen undrawn, so this has a few tries.
for _ in $(seq 10); do
  curl -fsS -b cookies -H accept:text/html "$URL/clearances/1" | sed 's/<!--[^>]*>//g' >page
  if grep -qF '>Every item above had been carried out, or confirmed as fixed to the model.<' page; then
    exit 0
  fi
  sleep 1
done
echo "the certificate doesn't have its old declaration"
exit 1
