"""Prints a page to a PDF in Chromium, and reads the text back from each sheet."""
import base64
import contextlib
import json
import math
import os
import re
import shutil
import subprocess
import time
import zlib

CHROMIUM = shutil.which("chromium") or shutil.which("chromium-browser") or shutil.which("google-chrome")


class Tab:
    def __init__(self, browser):
        self.browser, self.session, self.unread = browser, {}, b""
        target = self.send("Target.createTarget", url="about:blank")
        self.session = self.send("Target.attachToTarget", flatten=True, **target)

    def send(self, method, **params):
        message = {"id": 1, "method": method, "params": params} | self.session
        self.browser.stdin.write(json.dumps(message).encode() + b"\0")
        self.browser.stdin.flush()
        while True:
            while b"\0" not in self.unread:
                self.unread += self.browser.stdout.read1(1 << 20) or exit("Chromium stopped.")
            text, self.unread = self.unread.split(b"\0", 1)
            if "id" in (reply := json.loads(text)):
                assert "result" in reply, (method, reply)
                return reply["result"]

    def run(self, script):
        reply = self.send("Runtime.evaluate", expression=script, returnByValue=True, awaitPromise=True)
        assert "exceptionDetails" not in reply, reply
        return reply["result"].get("value")

    def settle(self):
        self.run("new Promise(done => setTimeout(() => requestAnimationFrame(done), 300))")

    def open(self, address, width, height, ready):
        """Loads a page in a window of this size, and waits until it has the element `ready`."""
        size = {"width": width, "height": height, "deviceScaleFactor": 1, "mobile": False}
        self.send("Emulation.setDeviceMetricsOverride", **size)
        self.send("Page.navigate", url=address)
        for _ in range(600):
            if self.run(f"document.querySelector({ready!r}) != null"):
                return self.settle()
            time.sleep(0.1)
        exit(f"{address} didn't open.")

    def print_a4(self, **options):
        """Returns each sheet's lines with no spaces, and the size of the smallest text in points."""
        reply = self.send("Page.printToPDF", paperWidth=8.27, paperHeight=11.69, **options)
        self.settle()
        return read_pdf(base64.b64decode(reply["data"]))


@contextlib.contextmanager
def browser_tab():
    # Chromium takes its orders on descriptor 3, and answers on 4.
    flags = ["--headless", "--no-sandbox", "--remote-debugging-pipe", f"--user-data-dir={os.getcwd()}/profile"]
    command = ["sh", "-c", 'exec "$@" 3<&0 4>&1 >chromium.log 2>&1', "sh", CHROMIUM, *flags]
    with subprocess.Popen(command, stdin=subprocess.PIPE, stdout=subprocess.PIPE) as browser:
        try:
            yield Tab(browser)
        finally:
            browser.terminate()


def read_pdf(pdf):
    """This knows just as much of the format as Chromium writes."""
    objects = dict(re.findall(rb"(\d+) 0 obj\n(.*?)\nendobj\n", pdf, re.S))

    def stream(owner, key):
        body = objects[re.search(key + rb" (\d+) 0 R", owner)[1]]
        return zlib.decompressobj().decompress(body.split(b"stream\n", 1)[1]).decode("latin-1")

    sheets, smallest = [], math.inf
    for page in (body for body in objects.values() if re.match(rb"<</Type /Page\s", body)):
        fonts = {
            name.decode(): characters_of(stream(objects[number], b"/ToUnicode"))
            for name, number in re.findall(rb"/(F\d+) (\d+) 0 R", page)
        }
        scales, lines, baseline = [1.0], [], None
        for *operands, operator in filter(None, map(str.split, stream(page, b"/Contents").splitlines())):
            if operator == "q":
                scales.append(scales[-1])
            elif operator == "Q":
                scales.pop()
            elif operator == "cm":
                scales[-1] *= math.hypot(float(operands[2]), float(operands[3]))
            elif operator == "Tf":
                font = fonts[operands[0][1:]]
                smallest = min(smallest, float(operands[1]) * scales[-1])
            elif operator == "Tm" and operands[5] != baseline:
                baseline = operands[5]
                lines.append("")
            elif operator == "Tj":
                lines[-1] += "".join(font[int(code, 16)] for code in re.findall(r"\w{4}", operands[-1]))
        sheets.append(["".join(line.split()) for line in lines])
    return sheets, smallest


def characters_of(cmap):
    found = {}
    for first, last, text in re.findall(r"^<(\w+)>(?: <(\w+)>)? <(\w+)>$", cmap, re.M):
        for step in range(int(last or first, 16) - int(first, 16) + 1):
            code = (int(text, 16) + step).to_bytes(len(text) // 2, "big")
            found[int(first, 16) + step] = code.decode("utf-16-be", "replace")
    return found
