#!/bin/sh
# Starts the Chromium that test/play.sh found, with its networking inside the browser's own process.
# As a separate process it outlives the browser for a moment, and saves "Network Persistent State"
# into the profile while screenshots.mjs is removing that folder, which then fails with ENOTEMPTY.
exec "$REAL_CHROMIUM" "$@" --enable-features=NetworkServiceInProcess2
