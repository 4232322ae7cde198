#!/bin/sh
# Checks the city of 5,000 areas again, with load profiles and a wait for the switches.
exec python3 "$(dirname "$0")/city.py" --profiles --wait
