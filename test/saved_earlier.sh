#!/bin/sh
# Carries on a visit from the logbook that each of several earlier releases saved. It had a scan of q
# with a noisy reference, a damaged spot on p, and a misnamed scan. Only the later files remain.
set -eu

given="$(dirname "$0")/saved_earlier"
for release in "$given"/releases/*; do
  visit=$(basename "$release")
  mkdir -p "$visit/saved"
  cp -R "$given/beamtime.json" "$given/scans" "$visit"
  cp "$release/logbook" "$visit/saved"
  chmod -R u+w "$visit"

  "$PROGRAM" "$visit" scans > output
  "$PROGRAM" "$visit" update --minutes-left 60 >> output
  "$PROGRAM" "$visit" scans >> output
  diff "$release/expected.txt" output
done
