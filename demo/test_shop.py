"""A small suite with one test of each kind. Tests that sleep longer are dealt earlier."""
import pathlib
import time
import unittest

settings = {"tax_percent": 10}
coupons = {}


def total(cents):
    return cents + cents * settings["tax_percent"] // 100


class Shop(unittest.TestCase):
    def test_coupon_added(self):
        time.sleep(0.1)
        coupons["WELCOME"] = 20
        self.assertIn("WELCOME", coupons)

    def test_coupon_used(self):
        self.assertEqual(coupons.get("WELCOME"), 20)  # Only the test above adds it.

    def test_duty_free(self):
        time.sleep(0.2)
        settings["tax_percent"] = 0  # This is never put back.
        self.assertEqual(total(100), 100)

    def test_empty_basket(self):
        print("fail")  # Printing decides nothing.
        self.assertEqual(total(0), 0)

    def test_printer(self):
        jam = pathlib.Path("printer.jam")  # It jams every other time.
        if jam.exists():
            jam.unlink()
        else:
            jam.touch()
            self.fail("paper jam")

    def test_rounding(self):
        self.assertEqual(total(19), 21)

    def test_tax(self):
        self.assertEqual(total(100), 110)
