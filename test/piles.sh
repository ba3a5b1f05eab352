#!/bin/sh
# Checks and times queries beside places that share a point. The time limit is for an optimized
# build, and a .stet file in this folder would be run as a development build.
set -eu

folder=$(mktemp -d)
trap 'rm -r "$folder"' EXIT

stet build bench/piles.stet -o "$folder/piles"
"$folder/piles"
