#!/usr/bin/env python3
"""Converts a large export with the built program, and validates it as the client's system would.

The ids and the voucher codes use every value of their shapes.
"""
import csv
import os
import random
import re
import subprocess

DIGITS = int(os.environ.get("DIGITS", 5))  # of an id, so there are 100,000 customers
PROGRAM = os.environ["PROGRAM"]
PLAN = r"""file,column,treatment,group,format,placeholders
customers.csv,id,identifier,customer,C-*,
customers.csv,code,luhn,voucher,*77|1*,0
customers.csv,card,luhn,card,51*|4*,NULL
customers.csv,iban,iban,account,,\N
"""


def is_luhn(text):
    digits = [int(digit) for digit in reversed(re.findall("[0-9]", text))]
    total = sum(digits[::2]) + sum(sum(divmod(2 * digit, 10)) for digit in digits[1::2])
    return len(digits) >= 2 and total % 10 == 0


def mod_97(iban):
    return int("".join(str(int(character, 36)) for character in iban[4:] + iban[:4])) % 97


def is_iban(text):
    iban = text.replace(" ", "")
    has_form = re.fullmatch("[A-Z]{2}[0-9]{2}[A-Z0-9]{11,30}", iban) is not None
    return has_form and 2 <= int(iban[2:4]) <= 98 and mod_97(iban) == 1


def make_card():
    body = f"{random.choice([37, 41, 51])}{random.randrange(10**13):013}"
    valid = next(body + digit for digit in "0123456789" if is_luhn(body + digit))
    return random.choice([valid, valid, body + "0", "NULL"])


def make_iban():
    country, bank = random.choice([("DE", "3704"), ("GB", "WEST")])
    account = f"{bank}{random.randrange(10**14):014}"
    valid = f"{country}{98 - mod_97(country + '00' + account):02} {account}"
    return random.choice([valid, valid, valid[:-1] + "0", r"\N"])


def verdict(row):
    customer, code, card, iban = row
    return [
        customer[:2],
        code == "0",
        next((pattern for pattern in [".+77", "1.+"] if re.fullmatch(pattern, code)), None),
        is_luhn(code),
        re.match("NULL|51|4|", card)[0],
        is_luhn(card),
        iban[:2],
        is_iban(iban),
    ]


random.seed(1)
real = [[f"C-{at:0{DIGITS}}", str(at), make_card(), make_iban()] for at in range(10**DIGITS)]

# Among the shorter codes, some are the only valid one under their pattern, and have no stand-in.
for row in real[1:1000]:
    row[1] = "0"

os.mkdir("export")
os.mkdir("out")
with open("plan.csv", "w") as file:
    file.write(PLAN)
with open("export/customers.csv", "w", newline="") as file:
    csv.writer(file).writerows([["id", "code", "card", "iban"]] + real)

for command in ["init", "convert export --plan plan.csv --delivery out --set all"]:
    subprocess.run([PROGRAM, *command.split(), "--vault", "vault"], check=True)
with open("out/all/customers.csv", newline="") as file:
    fake = list(csv.reader(file))[1:]

assert len(fake) == len(real)
for before, after in zip(real, fake):
    assert verdict(after) == verdict(before), (before, after)
    for value, given in zip(before, after):
        assert (given == value) == (value in ["0", "NULL", r"\N"]), (before, after)
for values, given in zip(zip(*real), zip(*fake)):
    assert len(set(values)) == len(set(given)) == len(set(zip(values, given)))
