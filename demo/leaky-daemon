#!/bin/bash
# A small daemon that leaks on purpose. It needs flock, and env from coreutils 8.31 or later.
#
#   demo/leaky-daemon [SECONDS]
#
# The whole family exits by itself after that long, or after 20 seconds. Its files are in a
# temporary folder, which it removes.
set -e
lifetime=${1:-20}

home=$(mktemp -d -t leaky.XXXXXX)
trap 'rm -r "$home"' EXIT

# Leak 1: the lock that keeps a second daemon from starting is never closed in the children.
exec 9>"$home/daemon.lock"
flock 9

# Leak 2: nor is the log. This one might be deliberate, so try marking it as intended.
exec 8>>"$home/daemon.log"
echo "starting" >&8

# Leak 3: the daemon stays in the folder that it unpacked into.
cd "$home"

# Leak 4: a supervisor blocks SIGTERM, and its forty workers can't be stopped.
cat >supervisor <<'END'
#!/bin/bash
for _ in {1..40}; do ./worker "$1" & done
wait
END
chmod +x supervisor
ln -s "$(command -v sleep)" worker
env --block-signal=TERM ./supervisor "$lifetime" &

# Leak 5: two helpers get a pipe that the daemon then closes, so their trail ends.
exec 7> >(cd / && exec cat >/dev/null 8>&- 9>&-)
ln -s worker helper
for _ in 1 2; do ./helper "$lifetime" 8>&- 9>&- & done
exec 7>&-

# Bash adds some of its own: it ignores SIGQUIT, has background jobs ignore SIGINT, and blocks SIGCHLD
# while it waits.

# Not a leak: this child opens the log for itself, under the same name and descriptor number.
ln -s worker innocent
(cd / && exec "$home/innocent" "$lifetime" 8>>"$home/daemon.log" 9>&-) &

wait
