#!/bin/bash
# Runs the bash blocks in README.md, which are its first job. The test runner sets PROGRAM and PORT.
set -e
project=$(dirname "$0")/..
mkdir tmp demo
ln -s "$PROGRAM" tmp/main
cp "$project/demo/warehouse.sh" demo
sed -n '/^```bash$/,/^```$/p' "$project/README.md" | sed "/^\`\`\`/d; s/\b9000\b/$PORT/" > steps.sh

# The trap stops whatever a step that fails has left running.
bash -e -c 'trap "kill \$(jobs -p) 2> /dev/null || true" EXIT; source steps.sh' > output
cat output
for line in 'OK planner ann' 'OK' 'status released' 'the fetched file is identical'; do
  grep -qx "$line" output
done
