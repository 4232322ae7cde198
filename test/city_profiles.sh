#!/bin/sh
# Checks the city of 5,000 areas again, with load profiles.
exec python3 "$(dirname "$0")/city.py" --profiles
