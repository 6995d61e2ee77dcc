#!/usr/bin/env python3
"""Starts the built program on a busy station's year of tickets, and uses each screen.

To try another size, pass the number of days.
"""
import datetime, fcntl, json, os, pty, select, struct, subprocess, sys, termios, time, zlib

DAYS = int(sys.argv[1]) if len(sys.argv) > 1 else 365
TICKETS_A_DAY, TRUCKS, OPEN_TICKETS = 300, 5000, 200
ACCOUNTS, PAYMENTS_A_DAY = 1000, 30
TIMBER = dict(key="t", name="Timber", bay="Bay 2", per_tonne=95, minimum=15, surcharge_per_tonne=90)
GENERAL = dict(TIMBER, key="g", name="General waste", bay="Bay 1", per_tonne=185)
CLEAR_LINE = "\x15"  # Ctrl-U
TODAY = datetime.datetime.now(datetime.timezone.utc).date()


def visit(truck, at, legs):
    return dict(vehicle=truck, customer="Acme", arrived=at, load=dict(arrival=9000, legs=legs))


def changes():
    """Yields each change with its time."""
    number, receipt, owed, at = 0, 0, 0, "2020-01-01T12:00:00"
    for truck in range(TRUCKS):
        stored = dict(vehicle=f"T{truck}", kg=7000, weighed_on="2020-01-01", good_through="9000-01-01")
        yield at, dict(store=stored)

    for ago in range(DAYS, 0, -1):
        at = f"{TODAY - datetime.timedelta(ago)}T12:00:00"
        for _ in range(TICKETS_A_DAY):
            number += 1
            truck = f"T{number % TRUCKS}"
            tipped = visit(truck, at, [dict(tip=dict(material=TIMBER), after=7000)])
            charge = dict(material=TIMBER, kg=2000, contaminated_kg=0, base=190, surcharge=0)
            ticket = dict(number=number, visit=tipped, left=at, charges=[charge])
            draft, closing = dict(id=number), dict(draft=number, ticket=ticket)

            # Every other ticket is on one account. The rest are as an old release wrote them.
            if number % 2 == 0:
                ticket["way"] = draft["chosen_way"] = dict(account="A0")
                closing["account_name"] = "Haulier 0"
                owed += 190

            yield at, dict(keep=dict(draft, visit=visit(truck, at, [])))
            yield at, dict(keep=dict(draft, visit=tipped))
            yield at, dict(close=closing)

        for _ in range(PAYMENTS_A_DAY):
            receipt, owed = receipt + 1, owed - 900
            paid = dict(account="A0", name="Haulier 0", method="transfer", amount=900, balance=owed)
            yield at, dict(receive=dict(number=receipt, at=at, **paid))

    for truck in range(OPEN_TICKETS):
        yield at, dict(keep=dict(id=number + 1 + truck, visit=visit(f"T{truck}", at, [])))


os.mkdir("year")
with open("year/site.json", "w") as site:
    limits = dict(empty_weight_days=90, tolerance_kg=200, lightest_trailer_kg=500)
    accounts = [dict(code=f"a-{n}", name=f"Haulier {n}") for n in range(ACCOUNTS)]
    lists = dict(materials=[GENERAL, TIMBER], accounts=accounts)
    json.dump(dict(name="Busy Station", currency="$", **lists, **limits), site)

with open("year/journal.log", "wb") as journal:
    for at, change in changes():
        body = json.dumps(dict(at=at, change=change), separators=",:").encode()
        journal.write(b"%08x %s\n" % (zlib.crc32(body), body))

os.mkdir("year/tickets")
for number in range(1, DAYS * TICKETS_A_DAY + 1):
    open(f"year/tickets/{number:06}.txt", "w").close()

terminal, child_end = pty.openpty()
fcntl.ioctl(terminal, termios.TIOCSWINSZ, struct.pack("4H", 24, 100, 0, 0))
desk = subprocess.Popen(
    [os.environ["PROGRAM"], "year"],
    stdin=child_end, stdout=child_end, stderr=child_end,
    env=dict(os.environ, TZ="UTC", TERM="xterm"), start_new_session=True,
)


def press(keys, expected):
    """Types the keys and then Ctrl-L, which redraws the whole screen, and waits for the text."""
    started, seen = time.time(), b""
    if keys:
        os.write(terminal, keys.encode() + b"\x0c")
    while expected.encode() not in seen:
        assert time.time() - started < 60 and desk.poll() is None, f"never showed {expected}"
        if select.select([terminal], [], [], 0.1)[0]:
            seen += os.read(terminal, 1 << 16)
    print(f"{time.time() - started:6.3f} s  {expected}")


try:
    press("", f"Open tickets: {OPEN_TICKETS}")
    press("vT150\rst\r\r", f"T150 pays $190.00. Printed to tickets/{DAYS * TICKETS_A_DAY + 1:06}.txt.")
    press("vNEW1\r999999\r\rwg1\r\r\r", "NEW1 pays $184,999.63.")
    press("2s", "NEW1: switch ticket")
    press("\r", "NEW1: Nothing to collect or refund.")
    press("3\x1b[D\x1b[D", f"{TICKETS_A_DAY * 2}.000 t")
    press("2ft\r", f"Matching T: {DAYS * TICKETS_A_DAY + 1}")
    press("f1\r", "Matching 1")
    press("cx\rDirty\r", "T1: Collect $180.00 (not recorded).")
    press("4", f"Stored empty weights: {TRUCKS}")
    owed = DAYS * (TICKETS_A_DAY // 2 * 190 - PAYMENTS_A_DAY * 900)
    press("5", f"${owed:,}.00")
    press("nc999999.99\r", f"Printed to receipts/{DAYS * PAYMENTS_A_DAY + 1:06}.txt.")
    press("rA slip\r", f"Its balance is ${owed:,}.00.")
    press("s\x1b[D", "Opening balance")
    press("p", "Printed to statements/A0-")
    press("6t\x1b[D\x1b[D", f"${PAYMENTS_A_DAY * 900:,}.00")
    press(f"1vNEW2\r9000\r\rn{CLEAR_LINE}T4999\r", "The number is now T4999.")
    press("wt5000\rt2000\r\r\r", "doubtful.")
    press("2tcmg\rNot timber\r", "T4999: Collect $180.00 in cash.")
finally:
    desk.kill()
    desk.wait()
