#!/bin/sh
# The tests of every walk run as native code, but a player's farms are planted by JavaScript. This
# checks that it plants the very same ones, so that what those tests find is true of the page.
cd "$(dirname "$0")/../.." && exec stet test --js site/src/rules/links.tests
