# Starts the built server on the data in $archive, for a script that sources this.
mkdir -m 700 data
tar -xzf "$(dirname "$0")/data/$archive" -C data
SMTP=log timeout 60 "$PROGRAM" >log 2>&1 &
server=$!
trap 'kill $server; wait' EXIT

for _ in $(seq 200); do
  if grep -q '^ready' log; then break; fi
  sleep 0.1
done
cat log

# Makes a call, and expects its reply to have each of the texts that follow its arguments.
call() {
  curl -fsS -b cookies -c cookies -H content-type:application/json -H "origin: $URL" \
    "$URL/_calls/$1" -d "$2" >reply
  shift 2
  for text; do
    grep -qF "$text" reply || { echo "no $text in $(cat reply)"; exit 1; }
  done
}

# Prints the version in the last reply, which a page would send back as what it had shown.
version() { sed 's/.*"version":\({[^}]*}\).*/\1/' reply; }
