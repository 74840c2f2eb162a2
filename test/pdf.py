"""Reads as much of one of Chromium's PDFs as it takes to measure a sheet and find its words."""
import base64, re, unicodedata, zlib

MM_PER_POINT = 25.4 / 72

# A4 on its side, in points.
A4 = [842, 595]


def print_to_pdf(browser):
    return Pdf(base64.b64decode(browser.call("Page.printToPDF", preferCSSPageSize=True)["data"]))


class Pdf:
    """`pages` has each page's size in points, and `text` has all that's written. `traces` has the
    width of each trace's paper, in mm."""

    def __init__(self, data):
        self.objects = dict(re.findall(r"(?ms)^(\d+) 0 obj\n(.*?)\nendobj$", data.decode("latin-1")))
        self.pages, self.text, self.traces = [], "", []
        for page in self.objects.values():
            if size := re.search(r"/MediaBox \[0 0 ([\d.]+) ([\d.]+)\]", page):
                self.pages.append([round(float(side)) for side in size.groups()])
                self.read_page(page)
        self.text = unicodedata.normalize("NFKC", self.text)

    def follow(self, owner, name):
        return self.objects[re.search(rf"{name} (\d+) 0 R", owner)[1]]

    def stream(self, owner, name):
        packed = self.follow(owner, name).split("stream\n", 1)[1].encode("latin-1")
        return zlib.decompressobj().decompress(packed).decode("latin-1")

    def letters(self, font):
        table, found = self.stream(font, "/ToUnicode").split("endcodespacerange")[1], {}
        for first, last, letter in re.findall(r"(?m)^<(\w+)> (?:<(\w+)> )?<(\w+)>$", table):
            for i, code in enumerate(range(int(first, 16), int(last or first, 16) + 1)):
                found[code] = (int(letter, 16) + i).to_bytes(len(letter) // 2).decode("utf-16-be")
        return found

    def read_page(self, page):
        scale, saved, fonts = MM_PER_POINT, [], {}
        for line in self.stream(page, "/Contents").splitlines():
            match line.split():
                case ["q"]:
                    saved.append(scale)
                case ["Q"]:
                    scale = saved.pop()
                case [across, _, _, _, _, _, "cm"]:
                    scale *= float(across)
                case ["0", "0", "6000" | "8000" | "10000" as length, "1000", "re"]:
                    self.traces.append(scale * int(length))
                case [font, _, "Tf"]:
                    if font not in fonts:
                        fonts[font] = self.letters(self.follow(page, font))
                    letters = fonts[font]
                case [*_, codes, "Tj"]:
                    self.text += "".join(letters.get(int(it, 16), "?") for it in re.findall(r"\w{4}", codes))
