#!/bin/sh
# A report that couldn't be written mustn't pass for a whole one.
if [ ! -w /dev/full ]; then
  echo "there's no /dev/full" > "$SKIP_FILE"
  exit 0
fi

echo '{"shift":{"start":"09:00","end":"10:00"},"clearance":"0s","systems":[],"pulses":[]}' |
  "$PROGRAM" > /dev/full
[ $? -eq 3 ]
