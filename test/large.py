#!/usr/bin/env python3
"""Runs the built program on books whose shape would make a careless checker quadratic."""
import os
import subprocess
from pathlib import Path

COUNT = 100_000
LONG = "x" * 500_000
XHTML = "application/xhtml+xml"

Path("book/META-INF").mkdir(parents=True)
Path("book/nav.xhtml").write_text("<html/>")
Path("book/META-INF/container.xml").write_text(
    '<container xmlns="urn:oasis:names:tc:opendocument:xmlns:container"><rootfiles>'
    '<rootfile full-path="a.opf" media-type="application/oebps-package+xml"/>'
    "</rootfiles></container>"
)


def run(expected_errors, *args):
    done = subprocess.run([os.environ["PROGRAM"], *args], capture_output=True, text=True, timeout=60)
    assert done.returncode == (1 if expected_errors else 0), (done.returncode, done.stderr)
    assert done.stdout.count(": error: ") == expected_errors, done.stdout[-500:]
    assert f"ed: {expected_errors:,} error" in done.stdout.splitlines()[-1], done.stdout[-500:]
    return done.stdout


def check(expected_errors, metadata="", manifest="", spine="", prolog="", prefix="", pending=()):
    """Checks a package that's all on one line, and returns the report."""
    package = prolog + (
        f'<package xmlns="http://www.idpf.org/2007/opf" version="3.0" unique-identifier="uid" prefix="{prefix}">'
        '<metadata xmlns:dc="http://purl.org/dc/elements/1.1/">'
        '<dc:identifier id="uid">1</dc:identifier><dc:title>T</dc:title>'
        '<dc:language>en</dc:language><meta property="dcterms:modified">2024-01-01T00:00:00Z</meta>'
        f'{metadata}</metadata><manifest>'
        f'<item id="nav" href="nav.xhtml" media-type="{XHTML}" properties="nav"/>'
        f'{manifest}</manifest><spine><itemref idref="nav"/>{spine}</spine></package>'
    )
    Path("book/a.opf").write_text(package)
    options = [f"--pending={path}" for path in pending]
    report = run(expected_errors, *options, "book")
    assert len(report) < 20 * len(package)

    # Only the links, which end with a blank line, are left out by -q.
    assert run(expected_errors, "-q", *options, "book") == report.split("\n\n")[-1]
    return report


def each(piece):
    return "".join(piece(n) for n in range(COUNT))


def item(name, fallback):
    return f'<item id="{name}" href="https://a.test/{name}" media-type="audio/mp4" fallback="{fallback}"/>'


def meta(name, refined):
    return f'<meta id="{name}" refines="#{refined}" property="file-as">v</meta>'


# Every spine entry is on one long chain, which ends well, and then in a cycle.
chain = each(lambda n: item(f"i{n}", f"i{n + 1}"))
spine = each(lambda n: f'<itemref idref="i{n}"/>')
report = check(0, manifest=chain + item(f"i{COUNT}", "nav"), spine=spine)
assert report.count("-> nav.xhtml (by fallback)") == COUNT
report = check(COUNT + 1, manifest=chain + item(f"i{COUNT}", "i0"), spine=spine)
[cycle] = [line for line in report.splitlines() if "fallback cycle" in line]
assert cycle.count(" -> ") == COUNT + 1

# One long cycle of refinements, and then many short ones.
check(1, metadata=each(lambda n: meta(f"m{n}", f"m{(n + 1) % COUNT}")))
check(COUNT, metadata=each(lambda n: meta(f"m{n}", f"m{n}")))

# Many references to something that has a huge value, href or name.
check(0, metadata=f'<dc:source id="big">{LONG}</dc:source>' + each(lambda n: meta(f"m{n}", "big")))
to_big = each(lambda n: item(f"i{n}", "big"))
check(0, manifest=f'<item id="big" href="https://a.test/{LONG}" media-type="audio/{LONG}"/>' + to_big)
check(COUNT, metadata=f'<{LONG} id="big"/>', manifest=to_big)

# Deep nesting, and a tag with a huge name and many attributes.
check(0, metadata=f'<a xmlns="{LONG}">' + "<a xmlns:b='c'>" * COUNT + "</a>" * (COUNT + 1))
attributes = each(lambda n: f' a{n}=""')
check(COUNT, metadata=f'<{LONG}:meta xmlns:{LONG}="http://www.idpf.org/2007/opf" property="file-as"{attributes}>v</{LONG}:meta>')

# Many remote images, with no scripted item and with one at the very end.
images = each(lambda n: f'<item id="i{n}" href="https://a.test/{n}" media-type="image/png"/>')
check(COUNT, manifest=images)
script = '<item id="s" href="https://a.test/s" media-type="audio/mp4" properties="scripted"/>'
assert check(0, manifest=images + script).count(": warning: ") == COUNT

# A long DOCTYPE that passes, one that doesn't, and many short ones.
check(0, prolog="<!DOCTYPE package [" + "<?note it's ]>?> <!-- ]> -->" * COUNT + "]>")
check(1, prolog="<!DOCTYPE package [" + each(lambda n: f'<!ENTITY e{n} "&e{n + 1};&e{n + 1};">') + "]>")
check(COUNT, prolog="<!DOCTYPE package>" * (COUNT + 1))

# Many prefixes, each of which is used, and then as many that lack their URLs.
named = each(lambda n: f'<meta property="p{n}:a">v</meta>')
check(0, prefix=each(lambda n: f"p{n}: urn:{n} "), metadata=named)
check(COUNT + 1, prefix=each(lambda n: f"p{n}: "), metadata=named)

# One itemref with many words that agree, many that conflict with the first, and many that are unknown.
words = "page-spread-left " * COUNT + "page-spread-right " * COUNT + each(lambda n: f"rendition:flow-{n} ")
check(2 * COUNT, manifest=item("a", "nav"), spine=f'<itemref idref="a" properties="{words}"/>')

# A setting that's repeated ever deeper in one metadata, and then given once in each of many.
flow = '<meta property="rendition:flow">auto</meta>'
check(COUNT - 1, metadata=f"<a>{flow}" * COUNT + "</a>" * COUNT)
check(0, metadata=f"<metadata>{flow}</metadata>" * COUNT)

# Many metas that refine one whose property is huge.
typed = '<meta refines="#big" property="collection-type">set</meta>' * COUNT
check(COUNT, metadata=f'<meta id="big" property="schema:{LONG * 10}">v</meta>' + typed)

# Many missing files and many PATHs, which each cover one, and then a very deep path.
recordings = each(lambda n: f'<item id="i{n}" href="{n}/a" media-type="audio/mp4"/>')
paths = [f"{n}/" for n in range(10_000)] + [f"{n}/a" for n in range(10_000, 20_000)]
assert check(COUNT - len(paths), manifest=recordings, pending=paths).count(" is pending\n") == len(paths)
assert " is pending\n" in check(0, metadata=f'<link href="{"a/" * COUNT}a"/>', pending=["a/" * 50_000])

# Values nested ever deeper, much invisible text, and a declaration with many references.
nested = "<dc:source>" * COUNT + "</dc:source>" * COUNT
declaration = f'<?xml version="1.0" encoding="{"&#45;" * COUNT}"?>'
check(COUNT + 2, metadata=nested, manifest=" " * COUNT + "&#160;" * COUNT, prolog=declaration)

# Many misspelled rootfiles, in a list whose name is huge, beside a sound package.
check(0)
container = Path("book/META-INF/container.xml")
start = f'<{LONG}:rootfiles xmlns:{LONG}="urn:oasis:names:tc:opendocument:xmlns:container">'
misspelled = start + "<rootFile/>" * COUNT + f"</{LONG}:rootfiles>"
container.write_text(container.read_text().replace("</container>", f"{misspelled}</container>"))
assert len(run(COUNT, "book")) < 200 * COUNT
