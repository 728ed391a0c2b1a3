#!/bin/bash
# Starts a server and three warehouses, submits two jobs that compete and one that books a file
# before it's exported, and prints their accounts.
# Usage: run.sh PROGRAM [PORT]
set -e
demo=$(dirname "$0")
port=${2:-9000}
work=$(mktemp -d)
trap 'kill $(jobs -p) 2> /dev/null; wait; rm -r "$work"' EXIT

token() { echo "demo-token-for-$1"; }

DATA=$work/data PLANNERS=ann:$(token ann) \
  WAREHOUSES=leeds:$(token leeds),york:$(token york),hull:$(token hull) \
  "$1" --listen "127.0.0.1:$port" --links "$demo/links.json" > "$work/log" 2>&1 &
until grep -qs '^listening' "$work/log"; do
  kill -0 $! 2> /dev/null || { cat "$work/log"; exit 1; }
  sleep 0.1
done

for warehouse in leeds york hull; do
  mkdir "$work/$warehouse"
  TOKEN=$(token $warehouse) "$demo/warehouse.sh" 127.0.0.1 "$port" "$work/$warehouse" &
done

exec 3<> "/dev/tcp/127.0.0.1/$port"

# Sends a request, and leaves whatever follows the reply's OK in $answer.
ask() {
  echo "$1" >&3
  read -r word answer <&3
  [ "$word" = OK ] || { echo "the server said: $word $answer"; exit 1; }
}

# Makes a file of $3 random bytes called $2 at warehouse $1, and prints its line for SUBMIT.
stock() {
  head -c "$3" /dev/urandom > "$work/$1/$2"
  echo "$1 $2 $3 $(sha256sum < "$work/$1/$2" | cut -c -64)"
}

ask "HELLO $(token ann)"
ask "SUBMIT weekly 60000 3
$(stock leeds week.csv 2000000; stock york week.csv 500000; stock hull week.csv 50000)"
ask "SUBMIT daily 60000 2
$(stock leeds day.csv 1000000; stock hull day.csv 20000)"
ask "SUBMIT booked 60000 1
york late.csv upto 500000"

wait_for() {
  echo "> WAIT $1"
  ask "WAIT $1"
  for _ in $(seq "$answer"); do read -r line <&3; echo "$line"; done
}

# Fetches york's file $2 from job $1.
fetch() {
  ask "FETCH $1 york $2"
  head -c "$answer" <&3 | cmp - "$work/york/$2"
  echo "fetched york's $2, and it's identical"
}

wait_for daily
wait_for weekly
fetch weekly week.csv

# An export gets its name only once it's complete.
head -c 300000 /dev/urandom > "$work/york/.late.csv"
mv "$work/york/.late.csv" "$work/york/late.csv"
wait_for booked
fetch booked late.csv
