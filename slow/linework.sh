#!/bin/sh
# Times the page on every kind of linework, which takes over a minute.
set -e
cd "$(dirname "$0")/.."
stet build
SITE=site/tmp/site test/linework.mjs all
