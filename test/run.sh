#!/bin/bash
# Runs the built server on real sockets: a shuffle, the largest openings, LEFT down the longest
# pile, the most draws with the longest keys, the largest teaching deal with a jam, a port that's
# taken, a full server and a shutdown. It tries bad options first. The test runner sets PROGRAM and
# PORT.
set -e
trap 'kill "$pid" 2> /dev/null || true' EXIT

connect() { exec 3<> "/dev/tcp/127.0.0.1/$PORT"; }

# Sends the request $1, and exits with an error unless the reply matches the pattern $2.
expect() {
  printf '%s\r\n' "$1" >&3
  read -r -t 70 reply <&3 || reply='no reply'
  [[ $reply == $2 ]] || { echo "${1:0:60} gave ${reply:0:200}"; exit 1; }
}

for option in --pockets=1 --pockets=17 --card-time=-1s; do
  code=0
  timeout 10 "$PROGRAM" --listen "127.0.0.1:$PORT" "$option" 2> /dev/null || code=$?
  [ $code = 2 ] || { echo "$option gave exit code $code"; exit 1; }
done

# With so few file descriptors, the server is soon full.
(ulimit -n 100 && exec "$PROGRAM" --listen "127.0.0.1:$PORT" --pockets 2 --card-time 0s) &
pid=$!
for _ in $(seq 100); do
  (connect) 2> /dev/null && break
  sleep 0.1
done
connect

expect 'LOAD CANASTA' 'OK idle hopper=108 deck=108'
expect 'SHUFFLE 4 11' 'OK reading pass=1/9 fed=0/108 retries=0'
expect 'WAIT' 'OK playing hands=11,11,11,11 waiting=1,2,3,4 pile=64'
expect 'TAKE 1 mabel-key' 'OK cards *'
expect 'END' 'OK idle hopper=108 deck=108'
expect 'UNLOAD' 'OK idle hopper=0 deck=108'

# The most seats that can each be dealt a red three.
hands=$(printf ' / 3H%.0s' $(seq 499))
threes=$(printf '/3H%.0s' $(seq 499))
expect 'DECK 3H*499 AS*501' 'OK idle *'
expect 'LOAD AS*501 3H*499' 'OK idle hopper=1000 deck=1000'
expect "TEACH ${hands:3} OPEN" 'OK reading *'
expect 'WAIT' 'OK playing * pile=1'
expect 'TABLE' "OK table up=AS frozen=no threes=${threes:1}"
expect 'TAKE 499 mabel-key' 'OK cards AS'
expect 'END' 'OK idle hopper=1000 deck=1000'

# The most red threes that one draw can lay out.
threes=$(printf ',3H%.0s' $(seq 998))
expect 'DECK 3H*998 AS*2' 'OK idle *'
expect 'REMOVE AS*499' 'OK idle *'
expect 'LOAD 3H*499' 'OK idle hopper=1000 deck=1000'
expect 'TEACH AS PILE AS OPEN' 'OK reading *'
expect 'WAIT' 'OK playing hands=1 waiting=1 pile=998'
expect 'LEFT' 'OK left draws=1'
expect 'DRAW 1 mabel-key' 'OK cards -'
expect 'LEFT' 'OK left draws=0'
expect 'TABLE' "OK table up=AS frozen=no threes=${threes:1}"
expect 'END' 'OK idle hopper=1000 deck=1000'
expect 'UNLOAD' 'OK idle hopper=0 deck=1000'

# The longest opened pile, counted down to its last draw.
expect 'DECK 3H*4 AS*996' 'OK idle *'
expect 'LOAD AS*996 3H*4' 'OK idle hopper=1000 deck=1000'
expect 'TEACH AS PILE AS*500 3H*4 OPEN' 'OK reading *'
expect 'WAIT' 'OK playing hands=1 waiting=1 pile=998'
for draws in $(seq 994 -1 1); do
  expect 'LEFT' "OK left draws=$draws"
  expect "DRAW 1 draw-key-$draws" 'OK cards AS'
done
expect 'LEFT' 'OK left draws=0'
expect 'END' 'OK idle hopper=1000 deck=1000'

# The most draws that two seats can make, with the longest keys. Each key keeps its seat.
expect 'SHUFFLE 2 1' 'OK reading *'
expect 'WAIT' 'OK playing hands=1,1 waiting=1,2 pile=998'
keys=$(seq -f '%064g' 998)
for key in $keys; do expect "DRAW 1 $key" 'OK cards *'; done
for key in $keys; do expect "DRAW 2 $key" 'ERR key_in_use *'; done
expect 'END' 'OK idle hopper=1000 deck=1000'
expect 'UNLOAD' 'OK idle hopper=0 deck=1000'

# A full hopper, with each card asked for by name as a hand of its own.
order=()
for _ in $(seq 19); do order+=({K,Q,J,10,9,8,7,6,5,4,3,2,A}{S,H,D,C}); done
for _ in $(seq 12); do order+=(JK); done
hands=$(printf ' / %s' "${order[@]}")

expect 'DECK PACK*19 JK*12' 'OK idle hopper=0 deck=1000'
expect 'LOAD JK*12 PACK*19' 'OK idle hopper=1000 deck=1000'
expect 'JAM HARD 11999' 'OK idle *'
expect "TEACH ${hands:3}" 'OK reading pass=1/12 fed=0/1000 retries=0'
expect 'WAIT' 'OK jammed pass=12/12 fed=999/1000 retries=0'
expect 'CLEAR' 'OK reading *'
expect 'WAIT' 'OK playing * pile=0'
for seat in $(seq 1000); do expect "TAKE $seat seat-key-$seat" "OK cards ${order[seat - 1]}"; done

code=0
timeout 10 "$PROGRAM" --listen "127.0.0.1:$PORT" 2> /dev/null || code=$?
[ $code = 1 ] || { echo "a port that's taken gave exit code $code"; exit 1; }

# A full server turns a newcomer away, and still serves the remotes that it has.
for _ in $(seq 100); do
  exec {other}<> "/dev/tcp/127.0.0.1/$PORT"
  echo STATUS >&"$other"
  read -r -t 20 reply <&"$other" || reply='no reply'
  [[ $reply == 'OK playing '* ]] || break
done
[[ $reply == 'ERR server_full '* ]] || { echo "a full server gave ${reply:0:200}"; exit 1; }
expect 'END' 'OK idle hopper=1000 deck=1000'

kill "$pid"
wait "$pid" || { echo "it didn't exit cleanly on SIGTERM"; exit 1; }
