#!/bin/sh
# The last release before names could be corrected saved test/data/before_corrections.tar.gz. Its
# one entry says that Ann carried in a "Tourch".
set -eu

archive=before_corrections.tar.gz
. "$(dirname "$0")/data/serve.sh"

call account/sign_in '{"email":"bo@example.com","password":"a-long-password"}'
call items/one '{"id":1}' '"name":"Tourch","carried_in_as":"Tourch"' '"last_entry":1'
call items/correct_name '{"seen":'"$(version)"',"name":"Torch"}'
call items/one '{"id":1}' '"name":"Torch","carried_in_as":"Tourch"' '"name":"Ann"' '"last_entry":2'
call history/of_item '{"id":1}' '"item":[1,"Tourch",1]' \
  '"number":2' '"name":"Bo"' '"renamed_item":[1,"Tourch","Torch"]'
