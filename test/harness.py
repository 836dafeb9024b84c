"""What the Python scripts share: a running server, and a player's connection to it."""
import contextlib
import os
import socket
import subprocess


@contextlib.contextmanager
def running_server(*options):
    address = f"127.0.0.1:{os.environ['PORT']}"
    command = [os.environ["PROGRAM"], "--listen", address, "--seed", "1", *options]
    server = subprocess.Popen(command, stdout=subprocess.PIPE)
    try:
        server.stdout.readline()
        yield
    finally:
        server.terminate()
        server.wait()


class Client:
    """A player who has given their name. A `receive_buffer` that's given can't grow."""

    def __init__(self, name, receive_buffer=None):
        self.name = name
        self.socket = socket.create_connection(("127.0.0.1", os.environ["PORT"]), timeout=30)
        self.socket.setsockopt(socket.IPPROTO_TCP, socket.TCP_NODELAY, 1)
        if receive_buffer:
            self.socket.setsockopt(socket.SOL_SOCKET, socket.SO_RCVBUF, receive_buffer)
        self.incoming = self.socket.makefile()
        assert f"Hello, {name}." in self.ask(name)

    def send(self, lines):
        self.socket.sendall(f"{lines}\n".encode())

    def read_line(self):
        line = self.incoming.readline()
        assert line, "the server hung up"
        return line

    def read_until(self, *beginnings):
        """Returns lines without their ends, up to and including one that begins in one of these ways."""
        lines = []
        while not lines or not lines[-1].startswith(beginnings):
            lines.append(self.read_line().rstrip("\n"))
        return lines

    def ask(self, lines):
        """Returns any unread news, and the replies. The reply to one more line marks their end."""
        self.send(f"{lines}\ncolor off")
        return "".join(iter(self.read_line, "Color is off.\n"))

    def cut_off(self):
        """Returns once the server has closed its end too."""
        self.socket.shutdown(socket.SHUT_WR)
        self.incoming.read()
        self.incoming.close()
        self.socket.close()
