#!/usr/bin/env python3
"""Runs the built server with a client that closes its sending side, and beside a second server.

The test runner sets PROGRAM and PORT.
"""
import socket

from harness import PORT, Client, entry, server, start_server, token

LIMITS = {"leeds": 10_000}


def requests_are_answered_until_a_wait_is_cut_short():
    with server("closing", 15_000, LIMITS):
        ann = Client("ann")
        assert ann.submit("a", [entry("leeds", "stock", b"pears")]) == "OK"
        with socket.create_connection(("127.0.0.1", PORT), timeout=30) as hasty:
            hasty.sendall(f"HELLO {token('ann')}\r\nLIST\r\nSTATUS none\r\nWAIT a\r\n".encode())
            hasty.shutdown(socket.SHUT_WR)
            assert hasty.makefile("rb").read() == b"OK planner ann\nOK 1\na waiting\nERR unknown_job\n"
        assert ann.listing("LIST") == ["a waiting"]


def a_second_server_can_have_neither_the_data_nor_the_port():
    with server("first", 15_000, LIMITS):
        for data, port, exit_code in [("first", PORT + 1, 3), ("second", PORT, 1)]:
            second = start_server(data, LIMITS, port=port)
            try:
                assert second.wait(60) == exit_code
            finally:
                second.kill()
        assert Client("ann").listing("LIST") == []


requests_are_answered_until_a_wait_is_cut_short()
a_second_server_can_have_neither_the_data_nor_the_port()
