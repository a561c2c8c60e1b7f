"""Starts and stops the built server for the scripts beside this file, which isn't one itself."""
import contextlib
import os
import socket
import subprocess

ADDRESS = ("127.0.0.1", int(os.environ["PORT"]))


def command(catalog, *options):
    return [os.environ["PROGRAM"], "--listen", "%s:%d" % ADDRESS, "--catalog", catalog, *options]


@contextlib.contextmanager
def serving(catalog, *options, cores=None):
    """Yields the server's process once it's listening, and then checks that it stops cleanly."""
    settings = os.environ | ({"STET_CORES": str(cores)} if cores else {})
    arguments = command(catalog, *options)
    with subprocess.Popen(arguments, stdout=subprocess.PIPE, env=settings) as server:
        try:
            assert server.stdout.readline().startswith(b"listening")
            yield server
            server.terminate()
            assert server.wait(10) == 0
        finally:
            server.kill()


def connect(timeout=30):
    """A new caller's socket, which waits this many seconds for a reply."""
    caller = socket.socket(socket.AF_INET, socket.SOCK_DGRAM)
    caller.settimeout(timeout)
    caller.connect(ADDRESS)
    return caller
