#!/bin/bash
# A whole warehouse: answers the server's credits from the files in a folder, and describes the
# files that it wants, whenever they appear there.
# Usage: TOKEN=... warehouse.sh HOST PORT FOLDER
set -e
shopt -s nullglob
folder=$3
exec 3<> "/dev/tcp/$1/$2"
echo "HELLO $TOKEN" >&3

work=$(mktemp -d)
trap 'kill $(jobs -p) 2> /dev/null || true; rm -r "$work"' EXIT
mkdir "$work/wanted"
mkfifo "$work/events"

# These three take the file as their input, so that it can't be replaced halfway through.
input_size() { ls -lLn /dev/stdin | awk '{ print $5 }'; }

describe() { echo "READY $1 $(input_size) $(sha256sum | cut -c -64)"; }

send_data() {
  (($(input_size) >= $2 + $3)) || return 1
  echo "DATA $1 $2 $3"
  tail -c "+$(($2 + 1))" | head -c "$3"
}

# Hashing a large file takes a while, so it's done beside the main loop.
describe_wanted_files() {
  while sleep 0.1; do
    for mark in "$work"/wanted/*; do
      name=${mark##*/}
      if [ -f "$folder/$name" ]; then
        rm "$mark"
        describe "$name" < "$folder/$name" || : > "$mark"
      fi
    done
  done
}

pass_on_server_lines() {
  while read -r line; do echo "$line"; done
  echo CLOSED
}

describe_wanted_files > "$work/events" 3>&- &
pass_on_server_lines <&3 > "$work/events" &

# Only this loop writes to the server, so a READY can't land in the middle of an answer.
while read -r word rest; do
  case $word in
    WANT) : > "$work/wanted/$rest" ;;
    READY) echo "READY $rest" >&3 ;;
    CREDIT)
      read -r _ name offset size <<< "$rest"
      { [ -f "$folder/$name" ] && send_data "$name" "$offset" "$size" < "$folder/$name"; } >&3 ||
        echo "MISSING $name $offset $size" >&3
      ;;
    ERR)
      echo "the server said: $rest" >&2
      exit 1
      ;;
    CLOSED) exit ;;
  esac
done < "$work/events"
