"""A person's tab in a real Chromium, for what a scene can't show, such as a request out of memory."""
import contextlib
import json
import subprocess
import tempfile

from .built_server import eventually


class Tab:
    def __init__(self, browser, site):
        self.browser, self.site, self.session, self.last_id = browser, site, {}, 0
        target = self.send("Target.createTarget", url="about:blank")
        self.session = self.send("Target.attachToTarget", **target, flatten=True)

    def send(self, method, **params):
        self.last_id += 1
        command = {"id": self.last_id, "method": method, "params": params, **self.session}
        self.browser.stdin.write(json.dumps(command).encode() + b"\0")
        self.browser.stdin.flush()
        while True:
            message = json.loads(b"".join(iter(self.next_byte, b"\0")))
            if message.get("id") == self.last_id:
                return message["result"]

    def next_byte(self):
        byte = self.browser.stdout.read(1)
        assert byte, "Chromium has stopped"
        return byte

    def evaluate(self, script):
        return self.send("Runtime.evaluate", expression=script)["result"].get("value")

    def visit(self, path):
        self.send("Page.navigate", url=self.site + path)

    def wait_for(self, text):
        def screen():
            return self.evaluate("document.body?.innerText") or ""

        try:
            eventually(lambda: text in screen())
        except TimeoutError:
            raise AssertionError(f"{text!r} isn't in {screen()[:500]!r}") from None

    def click(self, label):
        # The server draws the first screen, whose buttons do nothing until its scripts have loaded.
        script = f"""{{
          const found = document.readyState != "complete" ? null : [...document.querySelectorAll("a, button")]
            .find(it => (it.ariaLabel ?? it.innerText).trim() == {json.dumps(label)})
          found?.click()
          found != null
        }}"""
        eventually(lambda: self.evaluate(script))


@contextlib.contextmanager
def tab_of(person):
    with tempfile.TemporaryDirectory(ignore_cleanup_errors=True) as profile:
        # Chromium reads commands from file 3, and replies on file 4.
        flags = "--headless --no-sandbox --no-proxy-server --remote-debugging-pipe"
        command = f"exec chromium {flags} --user-data-dir={profile} 3<&0 4>&1 >/dev/null 2>&1"
        browser = subprocess.Popen(command, shell=True, stdin=subprocess.PIPE, stdout=subprocess.PIPE)
        try:
            tab = Tab(browser, person.site)
            for cookie in person.cookies:
                tab.send("Network.setCookie", name=cookie.name, value=cookie.value, url=person.site)
            yield tab
        finally:
            browser.terminate()
            browser.wait()
