#!/bin/sh
# Sends a grid of 2000 x 1500 x 400 both ways. Run it from the project's top.
set -eu

project=$PWD
folder=$(mktemp -d)
trap 'rm -r "$folder"' EXIT
stet build -o "$folder/fossil"
cd "$folder"
PROGRAM=./fossil DEPTH=400 "$project/test/nrrd.py"
echo passed
