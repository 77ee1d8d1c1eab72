"""Drives one tab of Chromium through its debugging pipe."""
import contextlib
import json
import os
import select
import subprocess
import time
import urllib.parse


class Tab:
    def __init__(self, process, url):
        self.process, self.url, self.unread, self.last_id = process, url, b"", 0
        self.target, self.session = None, {}

    def send(self, method, **params):
        self.last_id += 1
        request = {"id": self.last_id, "method": method, "params": params, **self.session}
        self.process.stdin.write(json.dumps(request).encode() + b"\0")
        while True:
            while b"\0" not in self.unread:
                assert select.select([self.process.stdout], [], [], 60)[0], f"Chromium didn't answer {method}."
                self.unread += self.process.stdout.read(1 << 20) or exit("Chromium has ended.")
            message, self.unread = self.unread.split(b"\0", 1)
            if (reply := json.loads(message)).get("id") == self.last_id:
                return reply.get("result", {})

    def run(self, script):
        return self.send("Runtime.evaluate", expression=script, returnByValue=True).get("result", {}).get("value")

    def expect(self, step, *texts):
        """Takes the step, and waits until the page shows all of the texts."""
        began = time.monotonic()
        step()
        while True:
            shown = self.run("document.body.innerText") or ""
            took = time.monotonic() - began
            assert took < 10, f"After ten seconds, the page doesn't show {texts}, but:\n{shown[:1000]}"
            if all(text in shown for text in texts):
                return print(f"{texts[0]}: {took:.1f} s")
            time.sleep(0.1)

    def open(self, address, *texts):
        """Starts afresh there, with the same cookies."""
        self.session = {}
        earlier, self.target = self.target, self.send("Target.createTarget", url="about:blank")
        if earlier:
            self.send("Target.closeTarget", **earlier)
        self.session = self.send("Target.attachToTarget", **self.target, flatten=True)
        self.expect(lambda: self.send("Page.navigate", url=urllib.parse.urljoin(self.url, address)), *texts)
        time.sleep(1)  # The server may have drawn it, before its script had come.

    def click(self, selector, text=""):
        found = f"[...document.querySelectorAll({json.dumps(selector)})].find(it => it.textContent.includes({json.dumps(text)}))"
        assert self.run(f"(it => (it?.click(), !!it))({found})"), f"There's no {selector} that says {text!r}."

    def type(self, selector, text):
        """Types at ten letters a second."""
        self.run(f"document.querySelector({json.dumps(selector)}).focus()")
        for letter in text:
            self.send("Input.insertText", text=letter)
            time.sleep(0.1)


@contextlib.contextmanager
def open_tab(url):
    # Chromium reads its commands from descriptor 3, and replies on 4.
    flags = "--headless --no-sandbox --no-proxy-server --window-size=1280,900 --user-data-dir=profile --remote-debugging-pipe"
    command = ["sh", "-c", f'exec "$0" {flags} 3<&0 4>&1 >chromium.log 2>&1', os.environ.get("CHROME", "chromium")]
    process = subprocess.Popen(command, stdin=subprocess.PIPE, stdout=subprocess.PIPE, bufsize=0)
    try:
        yield Tab(process, url)
    finally:
        process.terminate()
        process.wait()
