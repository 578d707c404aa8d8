#!/bin/sh
# Really ends Chromium's graphics process, six times. Run it from the project's top.
set -e
stet build
SITE=site/tmp/site test/graphics_restart.mjs --crash
echo "The picture came back every time."
