#!/bin/sh
# Really ends Chromium's graphics process, six times. Run it from the project's top.
set -e
stet build
export SITE=site/tmp/site PORT="${PORT:-8471}"
URL="http://127.0.0.1:$PORT" test/graphics_restart.mjs --crash
echo "The picture came back every time."
