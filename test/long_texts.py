#!/usr/bin/env python3
"""Checks that a text as long as a request can hold doesn't keep the built server busy."""
import time

from built_server import is_serving, signed_in, start_server, wait_for

# A request can have 2 MB. Reading this once takes some hundredths of a second.
LONG_TEXT, MOST_SECONDS = "é" + "x" * 1_990_000, 1


def main():
    server = start_server()
    try:
        wait_for(is_serving)
        admin = signed_in("admin@example.com")
        began = time.monotonic()
        assert admin.call("account/find_zones", typed=LONG_TEXT) == []
        seconds = time.monotonic() - began
        assert seconds < MOST_SECONDS, f"the search took {seconds:.1f} s"
    finally:
        server.kill()
        server.wait()


main()
