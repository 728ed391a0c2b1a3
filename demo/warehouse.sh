#!/bin/bash
# A whole warehouse: answers the server's credits from the files in a folder.
# Usage: TOKEN=... warehouse.sh HOST PORT FOLDER
set -e
exec 3<> "/dev/tcp/$1/$2"
echo "HELLO $TOKEN" >&3
while read -r word interval name offset size <&3; do
  if [ "$word" = ERR ]; then
    echo "the server said: $interval" >&2
    exit 1
  elif [ "$word" != CREDIT ]; then
    continue
  elif [ -f "$3/$name" ] && (($(wc -c < "$3/$name") >= offset + size)); then
    echo "DATA $name $offset $size" >&3
    tail -c "+$((offset + 1))" "$3/$name" | head -c "$size" >&3
  else
    echo "MISSING $name $offset $size" >&3
  fi
done
