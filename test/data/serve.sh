# Starts the built server, for a script that sources this. If $archive is set, it starts on the data
# in that file.
if [ -n "${archive-}" ]; then
  mkdir -m 700 data
  tar -xzf "$(dirname "$0")/data/$archive" -C data
fi

SMTP=log timeout 60 "$PROGRAM" >log 2>&1 &
server=$!
trap 'kill $server; wait' EXIT

# Waits for the server to log a line that matches.
await_log() {
  for _ in $(seq 200); do
    if grep -q "$1" log; then return; fi
    sleep 0.1
  done
  cat log
  exit 1
}

await_log '^ready'

# Makes a call, and expects its reply to have each of the texts that follow its arguments.
call() {
  curl -fsS -b cookies -c cookies -H content-type:application/json -H "origin: $URL" \
    "$URL/_calls/$1" -d "$2" >reply
  shift 2
  for text; do
    grep -qF "$text" reply || { echo "no $text in $(cat reply)"; exit 1; }
  done
}

# Prints the version in the last reply, which a page would send back as what it had shown.
version() { sed 's/.*"version":\({[^}]*}\).*/\1/' reply; }
