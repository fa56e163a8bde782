#!/bin/sh
# Runs the built server on real sockets and files.
set -e

ADMIN_NAME=boss ADMIN_PASSWORD='boss password' "$PROGRAM" >server.log 2>&1 &
server=$!
trap 'kill $server' EXIT
curl -fs --retry 30 --retry-connrefused --retry-delay 1 "$URL/healthz"
curl -fsS "$URL/login" --json '{"name":"boss","password":"boss password"}' | grep -q token
