#!/usr/bin/env python3
"""Reads the built program's windows back with a strict XML parser, on hostile and on large logs.
Each window is compared with its overdue list."""
import os
import subprocess
import xml.etree.ElementTree as xml

SVG = "{http://www.w3.org/2000/svg}"
START = 1_776_000_000


def draw(log, roster=None):
    command = [os.environ["PROGRAM"], "--overdue", "late.txt"]
    if roster is not None:
        with open("roster", "wb") as file:
            file.write(roster)
        command += ["--roster", "roster"]

    # Each of these logs takes a second or two.
    run = subprocess.run(command, input=log, stdout=subprocess.PIPE, check=True, timeout=30)
    window = xml.fromstring(run.stdout)
    with open("late.txt", "rb") as file:
        check_list(file.read().decode(), window)
    return window


def check_list(text, window):
    assert text == "".join(line + "\n" for line in text.splitlines())

    # The list has each name whole, but XML can't hold U+FFFF.
    lines = text.replace("\uffff", "\ufffd").splitlines()
    listed = [line.rsplit(" · quiet for ", 1)[0] for line in lines]
    faceless = [one for one in of_class(window, "commuter") if not of_class(one, "face")]
    assert sorted(listed) == sorted(title(one).rsplit(": ", 1)[0] for one in faceless)


def of_class(element, name):
    return element.findall(f".//{SVG}g[@class='{name}']")


def title(element):
    return element.find(SVG + "title").text


def events_by_name(window):
    return {
        title(ribbon): sum(int(pane.get("data-events", 0)) for pane in ribbon.iter())
        for ribbon in of_class(window, "ribbon")
    }


def hostile_text_stays_text():
    for text in [
        b"</text></svg><script>alert(1)</script>",
        b"' onload='x\" & ]]> <!--",
        b"a\x00\x01\x1b[31m\xff\xfe\xef\xbf\xbf\xe2\x80\xaeb",
        "ป้าน้อย 🐘".encode(),
        b"w" * 100_000,
    ]:
        log = b"".join(b"%d\t%s\t%s\n" % (START + day * 86400, text, text) for day in (0, 1))
        window = draw(log + b"%d\tAnn\n" % (START + 30 * 86400))
        assert sorted(events_by_name(window).values()) == [1, 2], text[:40]
        assert len(of_class(window, "line-of-sight")) == 1, text[:40]
        for element in window.iter():
            assert "script" not in element.tag and "onload" not in element.attrib, text[:40]


def hostile_names_in_a_roster_stay_text():
    for name in [
        b"</text></svg><script>alert(1)</script> ' onload='x & ]]> <!--",
        b"a\x00\x01\x1b[31m\xff\xfe\xef\xbf\xbf\xe2\x80\xaeb",
        b"w" * 100_000,
    ]:
        log = b"%d Ann\n%d Bo\n" % (START, START + 86400)
        window = draw(log, b'expect "%s" 1h\nsame "%s 2" Ann\n' % (name, name))
        assert sorted(events_by_name(window).values()) == [0, 1, 1], name[:40]
        assert title(of_class(window, "scroll")[0]) == "(never seen)", name[:40]
        for element in window.iter():
            assert "script" not in element.tag and "onload" not in element.attrib, name[:40]


def a_huge_roster_is_quick():
    # Each name has one event, a second after the last. Every other second after those is excused.
    count = 200_000
    log = "".join(f"{START + n} db-{n}\n" for n in range(count))
    roster = f"same db {' '.join(f'db-{n}' for n in range(count))}\n" + "".join(
        f"away db-{n} {START + count + 2 * n} {START + count + 2 * n + 1}\nleft old-{n} {START}\n"
        for n in reversed(range(count))
    )
    window = draw(f"{log}{START + 3 * count} Ann\n".encode(), roster.encode())
    assert events_by_name(window) == {"Ann": 1, "db": count}
    assert "db · quiet for 5 days (2 days excused)" in "".join(of_class(window, "scroll")[0].itertext())


def a_name_padded_with_nothing_is_drawn_quickly():
    name = "w" * 30 + "\u200b" * 2_000_000
    assert list(events_by_name(draw(f"{START} {name}\n".encode())).values()) == [1]


def no_long_run_of_anything_is_slow():
    for unit in [text.encode() for text in ["\u200b", "\u0301", "น้ำ", "🇹🇭", "w ", " ", '",', "\r"]] + [b"\xff"]:
        text = b"w" * 100 + unit * (3_000_000 // len(unit)) + b"w"
        log = b"%d\t%s\n%d\t%s\t%s\n%d,Ann,%s\n" % (START, text, START + 86400, text, text, START + 30 * 86400, text)
        window = draw(log)
        assert sorted(events_by_name(window).values()) == [1, 2], unit
        assert len(of_class(window, "line-of-sight")) == 1, unit


def a_long_run_of_dividers_or_words_before_a_bar_is_quick():
    log = f"{START} {'- | ' * 1_000_000}INFO Ann\n{START} | Bo {'w ' * 1_000_000}\n"
    assert events_by_name(draw(log.encode())) == {"Ann": 1, "Bo": 1}


def long_remarks_and_runs_of_tabs_are_quick():
    log = b"[%d]%sKhun Ann\t%s\n" % (START, b"\t-" * 1_000_000 + b"\t", b"w\t" * 1_000_000)
    log += b"%d\tBo: %s\n" % (START, b"w " * 1_000_000)
    roster = b"same Lek Bo %s# <Khun Ann> %s\n" % (b'"a # b" ' * 300_000, b'< " \xff' * 1_000_000)
    assert events_by_name(draw(log, roster)) == {"Khun Ann": 1, "Lek": 1}


def real_names_in_old_encodings_stay_apart():
    for encoding, names in [
        ("shift_jis", ["レ" + chr(letter) for letter in range(ord("ァ"), ord("ヶ"))]),
        ("tis-620", [f"ชล{chr(letter)}า" for letter in range(ord("ก"), ord("ฮ"))]),
        ("gbk", ["明", "聞明", "聶明"]),
        ("latin-1", ["José", "JOSé", "josé"]),
    ]:
        log = "".join(f"{START + day * 86400} {name} hi\n" for name in names for day in (0, 1))
        window = draw(f"{log}{START + 9 * 86400} Ann\n".encode(encoding))
        assert len(of_class(window, "commuter")) == len(names) + 1, encoding


def a_million_heartbeats_are_all_counted():
    counts = {f"host-{n}": 1000 for n in range(1000)} | {"host-7": 990, "host-512": 400}
    log = "".join(
        f"{START + beat * 60} {name} beat {beat} of {name}\n"
        for name, count in counts.items()
        for beat in range(count)
    )
    window = draw(log.encode())
    assert events_by_name(window) == counts

    commuters = of_class(window, "commuter")
    assert len(commuters) == len(counts)
    faceless = [title(one).split(":")[0] for one in commuters if not of_class(one, "face")]
    assert faceless == ["host-512", "host-7"], faceless
    assert title(of_class(window, "scroll")[0]) == "“beat 399 of host-512”"
    with open("late.txt", encoding="utf-8") as file:
        assert [line.split()[0] for line in file] == ["host-512", "host-7"]


hostile_text_stays_text()
hostile_names_in_a_roster_stay_text()
a_huge_roster_is_quick()
no_long_run_of_anything_is_slow()
a_name_padded_with_nothing_is_drawn_quickly()
a_long_run_of_dividers_or_words_before_a_bar_is_quick()
long_remarks_and_runs_of_tabs_are_quick()
real_names_in_old_encodings_stay_apart()
a_million_heartbeats_are_all_counted()
