#!/bin/sh
# Ships every call for every number of places. It takes minutes, so the gate only tries a few.
# Run it from the package's folder.
exec test/release_every_call.sh $(seq 0 18)
