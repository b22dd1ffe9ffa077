#!/usr/bin/env python3
"""Tells helpers that put themselves in the background from forks of the daemon."""
from harness import expect, launch, python, run_tests


def test_a_helper_that_puts_itself_in_the_background_is_no_fork_of_the_daemon():
    command = python("""
        kept, closed = (socket.create_server(("127.0.0.1", 0)) for _ in range(2))
        subprocess.run(["perl", "-e", "fork and exit; sleep 30"], pass_fds=[kept.fileno(), closed.fileno()])
        closed.close()
        time.sleep(30)
    """)
    output = launch("--min-rank", "high", *command, status=1)
    expect(output, "1. [high] Listener tcp", "Passed down by python",
           "1 finding in 2 processes. 1 more ranked below high.\n")
    output = launch(*command, status=1)
    expect(output, "2. [medium] Listener tcp", "nobody else was seen with this listener")
    assert "forks" not in output, output


def test_an_orphan_that_has_only_changed_its_name_is_still_a_fork():
    output = launch("--min-rank", "high", *python("""
        listener = socket.create_server(("127.0.0.1", 0))
        if os.fork() == 0:
            if os.fork() == 0:
                with open("/proc/self/comm", "w") as name:
                    name.write("janitor")
                time.sleep(30)
            os._exit(0)
        os.wait()
        time.sleep(30)
    """), status=0)
    assert output.startswith("0 findings in 2 processes. 1 more ranked below high.\n"), output


run_tests(globals())
