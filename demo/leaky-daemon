#!/bin/bash
# A small daemon that leaks on purpose. It needs flock, Python 3, and env from coreutils 8.31 or later.
#
#   demo/leaky-daemon [SECONDS]
#
# The whole family exits by itself after that long, or after 20 seconds. Its files are in a
# temporary folder, which it removes.
set -e
lifetime=${1:-20}

# Leak 1: the daemon listens on a port as descriptor 6, and its children keep that open. Bash can't
# listen, so Python does that and then runs this script again. Python also ignores two signals, which
# env puts back.
if [ -z "$LEAKY_IS_LISTENING" ]; then
  LEAKY_IS_LISTENING=yes exec python3 -c '
import os, socket, sys
listener = socket.create_server(("127.0.0.1", 0))
os.set_inheritable(os.dup2(listener.fileno(), 6), True)
os.execvp("env", ["env", "--default-signal=PIPE,XFSZ", *sys.argv[1:]])
' "$(realpath "$0")" "$lifetime"
fi

home=$(mktemp -d -t leaky.XXXXXX)
trap 'rm -r "$home"' EXIT

# Leak 2: the lock that keeps a second daemon from starting is never closed in the children.
exec 9>"$home/daemon.lock"
flock 9

# Leak 3: nor is the log. This one might be deliberate, so try marking it as intended.
exec 8>>"$home/daemon.log"
echo "starting" >&8

# Leak 4: the daemon stays in the folder that it unpacked into.
cd "$home"

# Leak 5: a supervisor blocks SIGTERM, and its forty workers can't be stopped.
cat >supervisor <<'END'
#!/bin/bash
for _ in {1..40}; do ./worker "$1" & done
wait
END
chmod +x supervisor
ln -s "$(command -v sleep)" worker
env --block-signal=TERM ./supervisor "$lifetime" &

# Leak 6: two helpers get a pipe that the daemon then closes, so their trail ends.
exec 7> >(cd / && exec cat >/dev/null 6>&- 8>&- 9>&-)
ln -s worker helper
for _ in 1 2; do ./helper "$lifetime" 6>&- 8>&- 9>&- & done
exec 7>&-

# Bash adds some of its own: it ignores SIGQUIT, has background jobs ignore SIGINT, and blocks SIGCHLD
# while it waits.

# Not a leak: this child opens the log for itself, under the same name and descriptor number.
ln -s worker innocent
(cd / && exec "$home/innocent" "$lifetime" 6>&- 8>>"$home/daemon.log" 9>&-) &

wait
