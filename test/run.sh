#!/bin/bash
# Checks the built server on a real socket, disk and clock: an acknowledged report survives a kill,
# lines that come in one write keep their order, and SIGTERM stops it cleanly. The test runner sets
# PROGRAM and PORT.
set -e
trap 'kill "$server" 2> /dev/null || true' EXIT

export GATEWAY_TOKENS=sms:0123456789abcdef-gateway

start_server() {
  coproc "$PROGRAM" --listen "127.0.0.1:$PORT" --map site.map
  server=$COPROC_PID
  read -r -t 60 _ <&"${COPROC[0]}"
  exec 3<> "/dev/tcp/127.0.0.1/$PORT"
  ask 'AUTH gateway 0123456789abcdef-gateway' OK
}

# Sends the request $1, and expects the other arguments as the lines of its reply.
ask() {
  local request=$1 expected line
  shift
  printf '%s\n' "$request" >&3
  for expected in "$@"; do
    read -r -t 30 line <&3 || line='no reply'
    [ "$line" = "$expected" ] || { echo "$request: expected '$expected', got '$line'"; exit 1; }
  done
}

cat > site.map <<'END'
entrance street 0
office registry 0
ramp ramp street registry
END
printf 'ramp side-%s street registry\n' {1..20} >> site.map

start_server
ask 'REPORT 0712000001 ramp working' 'OK ramp ramp working working=1 broken=0'

kill -9 "$server"
wait "$server" 2> /dev/null || true
start_server
ask 'REPORT 0712000002 ramp working' 'OK ramp ramp working working=2 broken=0'

# These are often saved within one tick of the clock, but not always, so it's tried many times.
for ramp in side-{1..20}; do
  ask "$(printf "REPORT 071200000%s $ramp %s\n" 1 broken 2 broken 3 working)" \
    "OK ramp $ramp broken working=0 broken=1" \
    "OK ramp $ramp broken working=0 broken=2" \
    "OK ramp $ramp disputed working=1 broken=2"
done

kill "$server"
wait "$server"
