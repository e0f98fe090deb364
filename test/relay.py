"""Runs a command beside a mail relay on $PORT, which adds each email to the file `inbox`."""
import os
import socketserver
import subprocess
import sys
import threading


class Session(socketserver.StreamRequestHandler):
    def handle(self):
        self.wfile.write(b"220 relay.test\r\n")
        for command in self.rfile:
            if command.startswith(b"QUIT"):
                return
            if command.startswith(b"DATA"):
                self.wfile.write(b"354 go on\r\n")
                lines = []
                for line in self.rfile:
                    if line == b".\r\n":
                        break
                    lines.append(line.replace(b"\r\n", b"\n"))
                else:
                    return
                with open("inbox", "ab") as inbox:
                    inbox.writelines(lines)
            self.wfile.write(b"250 ok\r\n")


socketserver.TCPServer.allow_reuse_address = True
port = int(os.environ["PORT"])
with socketserver.TCPServer(("127.0.0.1", port), Session) as relay:
    threading.Thread(target=relay.serve_forever, daemon=True).start()
    settings = dict(os.environ, SMTP=f"127.0.0.1:{port}")
    sys.exit(subprocess.run(sys.argv[1:], env=settings, timeout=600).returncode)
