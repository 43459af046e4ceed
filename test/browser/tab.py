"""A stand-in for a browser tab. It runs a page's scripts in Duktape, against a real server."""
import ctypes
import ctypes.util
import html.parser
import http.client
import json
import pathlib

from service import PORT, connect

ENGINE = ctypes.util.find_library("duktape")


class Script:
    """One JavaScript heap. An exception that the script doesn't catch fails the test."""

    # From duktape.h: DUK_COMPILE_SAFE, _NOSOURCE and _NOFILENAME.
    FLAGS = 1 << 7 | 1 << 9 | 1 << 11

    def __init__(self):
        self.duk = ctypes.CDLL(ENGINE)
        self.duk.duk_create_heap.restype = ctypes.c_void_p
        self.duk.duk_safe_to_lstring.restype = ctypes.c_char_p
        self.heap = ctypes.c_void_p(self.duk.duk_create_heap(None, None, None, None, None))

    def run(self, source):
        code = source.encode()
        failed = self.duk.duk_compile_raw(self.heap, code, ctypes.c_size_t(len(code)), self.FLAGS)
        failed = failed or self.duk.duk_pcall(self.heap, 0)
        text = self.duk.duk_safe_to_lstring(self.heap, -1, None).decode()
        self.duk.duk_pop(self.heap)
        assert not failed, text
        return text

    def value(self, expression):
        return json.loads(self.run(f"JSON.stringify({expression})"))


class TreeBuilder(html.parser.HTMLParser):
    def __init__(self):
        super().__init__()
        self.open = [["document", {}, []]]

    def handle_starttag(self, tag, attributes):
        element = [tag, dict(attributes), []]
        self.open[-1][2].append(element)
        if tag not in ["meta", "link", "br", "input"]:
            self.open.append(element)

    def handle_endtag(self, tag):
        assert self.open.pop()[0] == tag

    def handle_data(self, text):
        self.open[-1][2].append(text)


def parse(page):
    builder = TreeBuilder()
    builder.feed(page)
    return json.dumps(builder.open[0])


class Tab:
    def __init__(self, headers, path):
        self.headers, self.stream = headers, None
        self.script = Script()
        self.script.run(pathlib.Path(__file__).with_name("window.js").read_text())
        page = parse(self.get(path).read().decode())
        self.script.run(f"document = new Element({page}, null); location.pathname = '{path}'")
        source_of = "function (script) { return script.attributes.src }"
        for source in self.script.value(f"document.querySelectorAll('script').map({source_of})"):
            self.script.run(self.get(source).read().decode())

    def get(self, path):
        return self.send("GET", path, None, {})

    def send(self, method, path, body, headers):
        connection = connect()
        browser = {"accept": "*/*", "sec-fetch-site": "same-origin"}
        if method != "GET":
            browser["origin"] = f"http://127.0.0.1:{PORT}"
        connection.request(method, path, body, browser | headers | self.headers)
        return connection.getresponse()

    def wait(self, ms):
        """Moves the tab's clock, and not the server's. No request is answered meanwhile."""
        self.script.run(f"fake.wait({ms})")

    def requests_waiting(self):
        return self.script.value("fake.requests.length")

    def methods_waiting(self):
        return self.script.value("fake.requests.map(function (request) { return request.method })")

    def fetch(self, index=0):
        """Sends a request to the server, by default the oldest, and returns its response, for `deliver`."""
        request = self.script.value(f"fake.requests[{index}]")
        try:
            response = self.send(*(request[part] for part in ["method", "path", "body", "headers"]))
        except ConnectionError:
            return 0, None
        kind = response.headers.get("content-type", "")
        if kind.startswith("application/json"):
            return response.status, json.load(response)
        return response.status, response.read().decode() if kind.startswith("text/html") else None

    def deliver(self, status, content, index=0):
        """The content is the text of a page, a JSON object, or None."""
        value = parse(content) if isinstance(content, str) else json.dumps(content)
        self.script.run(f"fake.finish(fake.requests[{index}], {status}, {value})")

    def answer_all(self):
        for _ in range(10):
            if not self.requests_waiting():
                return
            self.deliver(*self.fetch())
        raise AssertionError("the page never stops loading")

    def hear(self):
        """Waits for the stream's next event or error, connecting first if need be, and fires it."""
        [path] = self.script.value("fake.streams.map(function (stream) { return stream.path })")
        try:
            self.stream = self.stream or self.get(path)
            if self.stream.status != 200:
                return self.end_stream("CLOSED")
            while line := self.stream.readline().decode():
                if line.startswith("event: "):
                    return self.script.run(f"fake.signal('OPEN', '{line[7:].strip()}')")
        except (ConnectionError, http.client.IncompleteRead):
            pass
        self.end_stream("CONNECTING")

    def catch_up(self):
        self.hear()
        self.answer_all()

    def refresh(self):
        """Lets the page load again by its timer, with no event."""
        self.wait(5_000)
        self.answer_all()

    def end_stream(self, state):
        self.close()
        self.script.run(f"fake.signal('{state}', 'error')")

    def close(self):
        if self.stream:
            self.stream.close()
        self.stream = None

    def texts(self, tag):
        text_of = "function (element) { return element.textContent }"
        return self.script.value(f"document.querySelectorAll('{tag}').map({text_of})")

    def focus(self, tag, index=0):
        self.script.run(f"document.querySelectorAll('{tag}')[{index}].focus({{preventScroll: true}})")

    def focused(self):
        """Returns the tag and the text of the element that has the keyboard's focus."""
        return self.script.value("[document.activeElement.tag, document.activeElement.textContent]")

    def element(self, id):
        return f"document.getElementById('{id}')"

    def has(self, id):
        return self.script.value(f"{self.element(id)} !== null")

    def focus_on(self, id):
        self.script.run(f"{self.element(id)}.focus({{preventScroll: true}})")

    def click(self, id, detail=1):
        self.script.run(f"fake.click({self.element(id)}, {detail})")

    def press(self, id):
        self.click(id)
        self.answer_all()

    def type(self, id, text):
        self.focus_on(id)
        self.script.run(f"{self.element(id)}.value = {json.dumps(text)}")
        self.script.run(f"fake.fire(document, 'input', {{target: {self.element(id)}}})")

    def boxes(self):
        return self.script.value("document.querySelectorAll('input').map(function (box) { return box.value })")

    def text(self, id):
        return self.script.value(f"{self.element(id)}.textContent")

    def focused_id(self):
        return self.script.value("document.activeElement.id")

    def main(self):
        return self.script.value("treeOf(document.querySelector('main'))")

    def countdown(self):
        return self.script.value("document.getElementById('countdown').textContent")

    def is_warning(self):
        return not self.script.value("document.getElementById('offline').hidden")
