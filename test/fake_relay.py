"""An SMTP relay on the loopback address, for the scripts beside this file."""
import email
import email.policy
import os
import socketserver
import subprocess
import threading


class Session(socketserver.StreamRequestHandler):
    def handle(self):
        self.reply("220 ready")
        for line in self.rfile:
            verb = line[:4].upper()
            if verb == b"RCPT":
                recipient = line.decode().split("<")[1].split(">")[0]
                is_refused = recipient in self.server.unknown_users
                self.reply(self.server.refusal if is_refused else "250 ok")
            elif verb == b"DATA":
                self.reply("354 go on")
                self.server.mails.append((recipient, self.read_message()))
                self.reply("250 queued")
            elif verb == b"QUIT":
                return
            else:
                self.reply("250 ok")

    def read_message(self):
        lines = []
        while (line := self.rfile.readline()) not in (b".\r\n", b""):
            lines.append(line.removeprefix(b"."))
        return email.message_from_bytes(b"".join(lines), policy=email.policy.default)

    def reply(self, text):
        self.wfile.write(text.encode() + b"\r\n")


class Relay(socketserver.ThreadingTCPServer):
    daemon_threads = True

    def __init__(self):
        super().__init__(("127.0.0.1", 0), Session)
        self.mails = []
        self.unknown_users = set()
        self.refusal = "550 5.1.1 no such user"
        threading.Thread(target=self.serve_forever, daemon=True).start()

    def run(self, *arguments, **settings):
        """Runs the built program. Returns its result, and the mails that it sent."""
        self.mails = []
        result = subprocess.run(
            [os.environ["PROGRAM"], "--site", "site.json", "--state", "state", *arguments],
            env={**os.environ, "SMTP": f"127.0.0.1:{self.server_address[1]}", **settings},
            capture_output=True,
            text=True,
            timeout=300,
        )
        return result, self.mails
