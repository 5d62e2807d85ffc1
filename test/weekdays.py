#!/usr/bin/env python3
"""Converts the orders of a business that's closed at weekends, with --keep-weekdays."""
import csv
import datetime
import os
import subprocess

ORDERS = int(os.environ.get("ORDERS", 30_000))
PROGRAM = os.environ["PROGRAM"]
PLAN = """file,column,treatment,group,owner
orders.csv,id,identifier,order,customer
orders.csv,customer,identifier,customer,
orders.csv,placed,date,,customer
arrivals.csv,order,identifier,order,
arrivals.csv,arrived,date,,order
"""
MONDAY = datetime.date(2026, 1, 5)


def customer_of(order):
    return "" if order % 10 == 0 else order // 3


def working_day(number):
    return MONDAY + datetime.timedelta(weeks=number // 5 % 200, days=number % 5)


def dates_in(path):
    with open(path, newline="") as file:
        next(file)
        yield from (datetime.date.fromisoformat(row[-1]) for row in csv.reader(file))


os.mkdir("export")
os.mkdir("out")
with open("plan.csv", "w") as file:
    file.write(PLAN)
with open("export/orders.csv", "w") as file:
    file.write("id,customer,placed\n")
    file.writelines(f"{n},{customer_of(n)},{working_day(n)}\n" for n in range(ORDERS))
with open("export/arrivals.csv", "w") as file:
    file.write("order,arrived\n")
    file.writelines(f"{n},{working_day(n + 3)}\n" for n in range(ORDERS))

subprocess.run([PROGRAM, "init", "--vault", "vault"], check=True)
command = "convert export --plan plan.csv --vault vault --delivery out --set all --keep-weekdays"
printed = subprocess.check_output([PROGRAM, *command.split()], stderr=subprocess.STDOUT, text=True)
assert printed == "converted arrivals.csv\nconverted orders.csv\ndelivered all\n"
assert sorted(os.listdir("out/all")) == ["arrivals.csv", "orders.csv"]

shifts = {}
for name in os.listdir("export"):
    dates = zip(range(ORDERS), dates_in(f"export/{name}"), dates_in(f"out/all/{name}"), strict=True)
    for order, real, moved in dates:
        assert moved.weekday() == real.weekday()
        assert shifts.setdefault(customer_of(order), moved - real) == moved - real
assert set(shifts.values()) == {datetime.timedelta(weeks=n) for n in range(-52, 53) if n != 0}
