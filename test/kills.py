#!/usr/bin/env python3
"""Kills the built program at each stage of a large conversion, and checks what it finally delivers.

The customers' ids run from 0 up, so they use every value of their shapes.
"""
import csv
import datetime
import glob
import os
import subprocess
import time

CUSTOMERS = int(os.environ.get("CUSTOMERS", 100_000))
ORDER_FILES = [f"orders-{part}.csv" for part in range(4)]
FILES = ["customers.csv"] + ORDER_FILES
PROGRAM = os.environ["PROGRAM"]
CONVERT = [PROGRAM, *"convert export --plan plan.csv --vault vault --delivery out --set all".split()]
PLAN = """file,column,treatment,group,owner
customers.csv,id,identifier,customer,
customers.csv,name,name,person,
customers.csv,born,date,,id
orders-*.csv,id,hex,order,
orders-*.csv,customer,identifier,customer,
orders-*.csv,placed,date,,customer
"""


def write_csv(path, header, rows):
    with open(path, "w", newline="") as file:
        writer = csv.writer(file)
        writer.writerow(header)
        writer.writerows(rows)


def make_export():
    def date(day):
        return datetime.date.fromordinal(715_000 + day % 25_000)

    def name(number):
        return "Ann L" + "".join("abcdefghij"[int(digit)] for digit in str(number // 2))

    os.mkdir("export")
    customers = ((n, name(n), date(n)) for n in range(CUSTOMERS))
    write_csv("export/customers.csv", ["id", "name", "born"], customers)
    for part, file in enumerate(ORDER_FILES):
        orders = ((f"{part}-{n:08x}", n * 7 % CUSTOMERS, date(n + part)) for n in range(CUSTOMERS))
        write_csv(f"export/{file}", ["id", "customer", "placed"], orders)


def kill_when(is_due):
    process = subprocess.Popen(CONVERT, stdout=subprocess.DEVNULL)
    while process.poll() is None and not is_due():
        time.sleep(0.001)
    process.kill()
    assert process.wait() in (0, -9)
    assert os.listdir("out") == [] or sorted(os.listdir("out/all")) == FILES


def paired_rows(file):
    with open(f"export/{file}") as real, open(f"out/all/{file}") as fake:
        assert next(real) == next(fake)
        yield from zip(csv.reader(real), csv.reader(fake), strict=True)


def check_delivery():
    groups = {"customer": {}, "person": {}, "order": {}}
    shifts = {}

    def check_value(group, real, fake):
        assert fake != real and len(fake) == len(real)
        assert groups[group].setdefault(real, fake) == fake

    def check_date(customer, real, fake):
        shift = datetime.date.fromisoformat(fake) - datetime.date.fromisoformat(real)
        assert shift and shifts.setdefault(customer, shift) == shift

    for real, fake in paired_rows("customers.csv"):
        check_value("customer", real[0], fake[0])
        check_value("person", real[1], fake[1])
        check_date(real[0], real[2], fake[2])
        assert str(int(fake[0])) == fake[0]
    for file in ORDER_FILES:
        for real, fake in paired_rows(file):
            check_value("order", real[0], fake[0])
            check_value("customer", real[1], fake[1])
            check_date(real[1], real[2], fake[2])
            assert set(fake[0]) <= set("-0123456789abcdef")
    for stand_ins in groups.values():
        assert len(set(stand_ins.values())) == len(stand_ins)


make_export()
with open("plan.csv", "w") as plan:
    plan.write(PLAN)
os.mkdir("out")
subprocess.run([PROGRAM, "init", "--vault", "vault"], check=True)

kill_when(lambda: glob.glob("vault/.*"))  # The table is being saved.
for finished in (1, 3, len(FILES)):
    kill_when(lambda: len(glob.glob("vault/staging/*/*.csv")) >= finished)
last_run = subprocess.run(CONVERT, check=True, capture_output=True, text=True)

assert last_run.stdout.startswith("already ")
assert os.listdir("out") == ["all"] and sorted(os.listdir("out/all")) == FILES
assert sorted(os.listdir("vault")) == ["sets", "staging", "table"]
assert os.listdir("vault/staging") == []
check_delivery()
