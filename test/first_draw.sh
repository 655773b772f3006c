#!/bin/sh
# Only the built server draws a visit's first screen. If the page's script never comes, nothing can
# take that drawing down, so it mustn't say that the tunnel is clear.
set -eu

export ADMIN_EMAIL=admin@example.com ADMIN_PASSWORD=a-long-password
. "$(dirname "$0")/data/serve.sh"

call account/sign_in '{"email":"admin@example.com","password":"a-long-password"}'
call people/invite '{"name":"Lena","email":"lena@example.com","role":"lead"}'
await_log 'http://.*#'
code=$(sed -n 's|.*http://.*#\([[:alnum:]_.-]*\).*|\1|p' log)
call reset/set_password '{"code":"'"$code"'","password":"a-long-password"}'
call account/sign_in '{"email":"lena@example.com","password":"a-long-password"}'
call clearances/sheet '{}'
call clearances/sign '{"seen":'"$(version)"',"purpose":"Run 1"}'

# Fetches a screen, with any further arguments for curl.
expect_not_clear() {
  curl -fsS -H accept:text/html "$@" >page
  if grep -Eo '>Clear( ·|<)|>Stands<|data-verdict="clear"' page; then
    echo "$1 says that before its script has run"
    exit 1
  fi
  cat page >>pages
}

expect_not_clear "$URL/door"
expect_not_clear "$URL/"
for path in / /clearances /clearances/1; do expect_not_clear "$URL$path" -b cookies; done

# A busy server may send a screen undrawn, but this shows that the test wasn't just of those.
grep -q 'data-verdict="checking"' pages
